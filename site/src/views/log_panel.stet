// Who did what, with the latest first.
import ../clock
import ../moves { Actor, Entry }
import ../rehearsal
import ../wording { on_or_off }

pub view LogPanel() {
  live entries = without_slider_steps(rehearsal.sale.journal)

  <section class="panel" aria-label="Log">
    <header><h2>"The night's log"</h2></header>
    if @entries.is_empty() {
      <p class="muted">
        "Your moves, the console's and the night's surprises will be listed here."
      </p>
    } else {
      <ol class="log" tabindex="0" aria-label="Moves, latest first">
        for index, entry in reverse @entries key index {
          <li class={entry.actor.name}>
            <time>{clock.time_of_day(entry.tick)}</time>
            <span>{describe(entry)}</span>
          </li>
        }
      </ol>
    }
  </section>
}

// Dragging the limit makes many moves in a tick, and only the last of them has any effect.
fn without_slider_steps(journal: [Entry]) -> List<Entry> {
  var shown = List<Entry>()
  for entry in journal {
    if entry.move is :set_limit(_)
        and shown.last() is some(last)
        and last.move is :set_limit(_)
        and last.tick == entry.tick {
      _ = shown.pop()
    }

    shown.push(entry)
  }

  shown
}

fn describe(entry: Entry) -> Text {
  who = if entry.actor == Actor.console { "Console" } else { "You" }
  match entry.move {
    :hold_gate(true) => "You held the gate."
    :hold_gate(false) => "You released the gate."
    :set_limit(percent) => "You set the limit to {percent}%."
    :set_least_rate(rate) => "You set the least rate to {rate.with_commas()} a minute."
    :let_in(_) => "You let in {entry.admitted.with_commas()} by hand."
    :switch(feature, on) => "{who} switched {feature.label} {on_or_off(on)}."
    :hand_back(feature) => "You handed {feature.label} back to the console."
    :use_autopilot(true) => "You let the console switch features."
    :use_autopilot(false) => "You stopped the console switching features."
    :slow(slowdown, true) if entry.actor == :fate => "Trouble: {slowdown.label}."
    :slow(slowdown, true) => "You injected: {slowdown.label}."
    :slow(slowdown, false) => "You ended: {slowdown.label}."
  }
}
