// The form that describes a night of the engineer's own.
import icons { Icon }
import widgets/dialog
import ../clock { closing_tick, sale_minutes, tick_seconds, ticks_a_minute }
import ../costs { Slowdown, slowdown_minutes }
import ../draft { Draft, Field }
import ../figures {
  Minute, Trouble, max_arrivals, max_buyers, max_crowd, max_payments, max_troubles, min_buyers,
  min_payments,
}
import ../nights { longest_name }
import ../own_nights
import ../rehearsal
import ../wording { describe_range, in_words }

const opening_time = clock.hour_and_minute(0)

// The three nights' checkout, in the form's own units.
const usual_payments = F64(costs.usual.capacity) / F64(tick_seconds * costs.full_payment_cost)
const usual_buyers = F64(costs.usual.buyers) / 10.0

// A key that's pressed in a dialog never reaches the page, and a click outside doesn't close this.
pub view NightForm(first: Draft, on.close) {
  var draft = first

  // Half a number is often wrong, so problems aren't shown until the first try at saving.
  var has_tried = false

  live title = if first.name.is_empty() { "Describe a night" } else { "Edit this night" }

  fn problem(field: Field) -> Text? {
    if @has_tried { @draft.problem(field, own_nights.shelf) } else { none }
  }

  fn save() {
    @has_tried = true
    if @draft.night() is some(night) and own_nights.save(night) {
      rehearsal.choose_night(:own(night))
      on.close()
    } else if Field.all.first_where(field => problem(field) is not none) is some(field) {
      Window.focus("night-{field.name}")
    }
  }

  <dialog.AlertDialog class="night-form" aria-label={@title} on.close={on.close()}>
    <form on.submit={save()}>
      <h2>{@title}</h2>
      <TextField field={:name} label="Name" text={edit @draft.name} problem={problem(:name)}>
        "Up to {longest_name} characters, and unlike any other night's."
      </TextField>
      <TextField
        field={:at_door}
        label="At the door"
        text={edit @draft.at_door}
        problem={problem(:at_door)}
      >
        "Shoppers already waiting at {opening_time}, {describe_range(0, max_crowd)}."
      </TextField>
      <TextField
        field={:arrivals}
        label="Arrivals each minute"
        text={edit @draft.arrivals}
        problem={problem(:arrivals)}
      >
        "1 to {sale_minutes} numbers {describe_range(0, max_arrivals)}, "
        "with spaces between them, or pasted from a spreadsheet. "
        "The last repeats until closing."
      </TextField>
      <Crowd draft={@draft}/>
      <TextField
        field={:payments}
        label="Payments a second"
        text={edit @draft.payments}
        problem={problem(:payments)}
      >
        "Checkout's capacity, {describe_range(min_payments, max_payments)}, "
        "with every feature on, no slowdown and nobody browsing. "
        "The three nights have {usual_payments}."
      </TextField>
      <TextField
        field={:buyers}
        label="Buyers"
        text={edit @draft.buyers}
        problem={problem(:buyers)}
      >
        "The percentage of shoppers who buy with every feature on, "
        "{describe_range(min_buyers, max_buyers)}. "
        "The three nights have {usual_buyers}%."
      </TextField>
      <TroubleRows troubles={edit @draft.troubles} problem={problem(:troubles)}/>
      <footer>
        if not own_nights.shelf.has_room_for(@draft.id) {
          <p class="problem" role="alert">{wording.shelf_is_full}</p>
        }
        <button type="button" on.click={on.close()}>"Cancel"</button>
        <button class="primary">"Save"</button>
      </footer>
    </form>
  </dialog.AlertDialog>
}

// One typed field. Its children explain it.
view TextField(field: Field, label: Str, edit text: Text, problem: Text?, children: view()) {
  <div class="entry" data-field={field.name}>
    <label for="night-{field.name}">{label}</label>
    if field == :arrivals {
      <textarea
        id="night-{field.name}"
        aria-describedby="about-{field.name}"
        aria-invalid={problem is not none}
        value={edit @text}
      ></textarea>
    } else {
      <input
        id="night-{field.name}"
        autocomplete="off"
        inputmode={if field == :name { "text" } else { "numeric" }}
        aria-describedby="about-{field.name}"
        aria-invalid={problem is not none}
        value={edit @text}
      />
    }
    <About field={field} problem={problem}>children()</About>
  </div>
}

view About(field: Field, problem: Text?, children: view()) {
  <div id="about-{field.name}">
    if problem is some(words) { <p class="problem">{words}</p> }
    <small>children()</small>
  </div>
}

view Crowd(draft: Draft) {
  live minutes = draft.read_arrivals().map(it => figures.each_minute(it)) else List<Int>()
  live busiest = @minutes.max() else 0

  <figure class="crowd">
    <figcaption>
      "The whole crowd"
      match draft.crowd() {
        some(crowd) => <strong class.danger={not 1 <= crowd <= max_crowd}>
          {crowd.with_commas()}
        </strong>
        none => <strong>"–"</strong>
      }
    </figcaption>
    <div class="minutes" role="img" aria-label="Arrivals peak at {@busiest.with_commas()} a minute">
      for minute, count in @minutes key minute {
        <i style.height="{(count * 100).ceil_div(max(@busiest, 1))}%"></i>
      }
    </div>
    <small>
      <span>{opening_time}</span>
      if @busiest > 0 { <span>"Up to {@busiest.with_commas()} a minute"</span> }
      <span>{clock.hour_and_minute(closing_tick)}</span>
    </small>
  </figure>
}

view TroubleRows(edit troubles: List<Trouble>, problem: Text?) {
  // Both of these move the focus, since the button that had it may go.
  fn add() {
    @troubles.push(Trouble { slowdown: :bank, minute: 10 })
    Window.focus("trouble-{@troubles.size}")
  }

  fn remove(place: Int) {
    _ = @troubles.remove(place)
    Window.focus("add-trouble")
  }

  <fieldset
    id="night-troubles"
    data-field="troubles"
    tabindex="-1"
    aria-describedby="about-troubles"
  >
    <legend>"Trouble"</legend>
    for place, trouble in @troubles key place {
      <div class="trouble-row">
        <select
          id="trouble-{place + 1}"
          aria-label="Kind of trouble {place + 1}"
          value={edit @troubles[place].slowdown}
        >
          for slowdown in Slowdown.all { <option value={slowdown.name}>{slowdown.label}</option> }
        </select>
        <select
          aria-label="Time of trouble {place + 1}"
          value={Int(trouble.minute)}
          on.change={if Minute.of(value) is some(minute) { @troubles[place].minute = minute }}
        >
          for minute in 0..sale_minutes {
            <option value="{minute}">{clock.hour_and_minute(minute * ticks_a_minute)}</option>
          }
        </select>
        <button
          type="button"
          class="icon ghost"
          aria-label="Remove trouble {place + 1}"
          on.click={remove(place)}
        >
          <Icon name={icons.x}/>
        </button>
      </div>
    }
    if @troubles.size < max_troubles {
      <button type="button" id="add-trouble" on.click={add()}>
        <Icon name={icons.plus}/>"Add trouble"
      </button>
    }
    <About field={:troubles} problem={problem}>
      "Up to {in_words(max_troubles)} slowdowns, "
      "which last {in_words(slowdown_minutes)} minutes each and can't be ended. "
      {wording.troubles_must_be_apart}
    </About>
  </fieldset>
}
