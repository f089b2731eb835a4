// The nights to choose from, before the doors open.
import icons { Icon }
import page
import widgets/dialog
import ../draft { Draft }
import ../nights { Night, OwnNight }
import ../own_nights
import ../records
import ../rehearsal
import ../wording
import ./night_form { NightForm }

pub view NightList() {
  var editing: Draft? = none

  <div class="nights">
    <fieldset aria-label="Night to rehearse" tabindex="-1">
      for night in nights.made_up key night.title() {
        <div class="night"><Choice night={night}/></div>
      }
      for own in own_nights.shelf.all() key own.id {
        <div class="night own">
          <Choice night={:own(own)}/>
          <button
            class="icon ghost small"
            aria-label="Edit {own.name}"
            on.click={@editing = Draft.of_night(own)}
          >
            <Icon name={icons.pencil}/>
          </button>
          <button
            class="icon ghost small"
            aria-label="Delete {own.name}"
            on.click={ask_to_delete(own)}
          >
            <Icon name={icons.trash}/>
          </button>
        </div>
      }
    </fieldset>
    <div class="buttons">
      <button class="primary" on.click={rehearsal.play_or_pause()}>
        <Icon name={icons.door_open}/>"Open the doors"
      </button>
      <button disabled={own_nights.shelf.is_full()} on.click={@editing = Draft { id: page.uuid() }}>
        <Icon name={icons.plus}/>"New night"
      </button>
      if own_nights.shelf.is_full() { <small>{wording.shelf_is_full}</small> }
    </div>
  </div>
  if @editing is some(draft) { <NightForm first={draft} on.close={@editing = none}/> }
}

view Choice(night: Night) {
  <label>
    <input
      type="radio"
      name="night"
      aria-label={night.title()}
      checked={rehearsal.sale.night == night}
      on.change={rehearsal.choose_night(night)}
    />
    <span class="words">
      <strong>{night.title()}</strong>
      if records.best(night) is some(orders) {
        <span class="best">"Best {orders.with_commas()}"</span>
      }
      <small>{night.story()}</small>
    </span>
  </label>
}

action ask_to_delete(night: OwnNight) {
  skip if running

  detail = "Its figures and its best will be lost."
  if await dialog.confirm(
    "Delete {night.name}?",
    detail: detail,
    accept: "Delete",
    is_destructive: true,
  ) {
    own_nights.delete(night.id)
  }
}
