// The optional features, drawn as a map of what depends on what.
import icons { Icon }
import widgets/toasts
import ../costs
import ../features { Feature }
import ../forecast
import ../rehearsal
import ../wording
import ./storefront { Storefront }

// A feature stands one column to the right of whatever it needs.
table place(feature: Feature) -> (Int, Int) {
  :reviews     => (0, 0)
  :photos      => (1, 0)
  :videos      => (2, 0)
  :coupons     => (0, 1)
  :suggestions => (1, 1)
  :bundles     => (2, 1)
  :stock       => (0, 2)
  :delivery    => (1, 2)
  :gift_wrap   => (2, 2)
}

pub view FeaturePanel() {
  <section class="panel" aria-label="Features">
    <header>
      <h2>"Features to sacrifice"</h2>
      <label class="autopilot">
        <input
          type="checkbox"
          role="switch"
          checked={rehearsal.sale.has_autopilot}
          on.change={_ = rehearsal.make(:use_autopilot(checked))}
        />
        "The console may switch them"
      </label>
    </header>
    <div class="body">
      <div class="map">
        <Wires column={0}/>
        <Wires column={1}/>
        for feature in Feature.all { <FeatureCard feature={feature}/> }
      </div>
      <Storefront/>
    </div>
  </section>
}

// The lines in the gap to the right of a column. One is lit while it holds a feature on.
view Wires(column: Int) {
  <svg
    viewBox="0 0 10 30"
    preserveAspectRatio="none"
    aria-hidden="true"
    style.--column={column * 2 + 2}
  >
    for feature in Feature.all {
      for needed in feature.needs().filter(it => place(it).0 == column) {
        from = place(needed).1 * 10 + 5

        // A wire from another row arrives off center, so that it doesn't seem to start in this one.
        to = place(feature).1 * 7 + place(needed).1 * 3 + 5
        <path
          d="M0 {from} C6 {from} 4 {to} 10 {to}"
          class.lit={rehearsal.sale.board.is_on(feature)}
        />
      }
    }
  </svg>
}

view FeatureCard(feature: Feature) {
  live is_on = rehearsal.sale.board.is_on(feature)
  live blockers = rehearsal.sale.board.blockers(feature, not @is_on)
  live load_share = forecast.share_of_load(feature, rehearsal.sale.slowdowns(), rehearsal.checkout)

  <div
    class="feature"
    class.off={not @is_on}
    data-feature={feature.name}
    style.--column={place(feature).0 * 2 + 1}
    style.--row={place(feature).1 + 1}
  >
    <input
      type="checkbox"
      role="switch"
      id="switch-{feature.name}"
      checked={@is_on}
      on.change={flip(feature, checked)}
    />
    <label for="switch-{feature.name}">{feature.label}</label>
    <div class="marks">
      if rehearsal.sale.pinned.has(feature) { <Pin feature={feature}/> }
      if not @blockers.is_empty() {
        reason = wording.refusal(feature, not @is_on, @blockers)

        // The key closes a tooltip whose reason has changed.
        <span key={reason} class="lock" role="img" aria-label={reason} data-tip={reason}>
          <Icon name={icons.lock}/>
        </span>
      }
    </div>
    <small>
      "{wording.per_mille(@load_share)} of load · {wording.per_mille(costs.share_of_sales(feature))} of sales"
    </small>
  </div>
}

view Pin(feature: Feature) {
  <button
    class="plain pin"
    aria-label="Hand {feature.label} back to the console"
    data-tip="You set this, so the console leaves it alone. Press to hand it back."
    on.click={_ = rehearsal.make(:hand_back(feature))}
  >
    <Icon name={icons.pin}/>
  </button>
}

// A refused switch says why, and offers to make all the switches that it would take.
action flip(feature: Feature, on: Bool) {
  restart if running

  if rehearsal.make(:switch(feature, on)) { return }
  reason = wording.refusal(feature, on, rehearsal.sale.board.blockers(feature, on))
  offer = "Switch the whole chain {wording.on_or_off(on)}"
  if await make_offer(reason, offer) {
    for step in rehearsal.sale.board.steps_to(feature, on) { _ = rehearsal.make(:switch(step, on)) }
  }
}

// Returns whether the offer was taken. It's withdrawn as soon as its sale ends or is replaced.
fn make_offer(reason: Str, offer: Str) -> Bool {
  made_for = rehearsal.sale_number
  await race(
    () => toasts.show_with_button(reason, offer, kind: :warning),
    () => {
      await until rehearsal.is_over or rehearsal.sale_number != made_for
      false
    },
  )
}
