// What the gate is doing and why, and the engineer's say in it.
import icons { Icon }
import ../outlook { Outlook }
import ../rehearsal
import ../sale { Sale }
import ./batch_buttons { BatchButtons }
import ./least_rate_field { LeastRateField }
import ./limit_slider { LimitSlider }

pub view GatePanel() {
  live is_held = rehearsal.sale.is_held
  live is_closed = not rehearsal.sale.are_doors_open()

  <section class="panel gate" aria-label="The gate">
    <header>
      <h2>"The gate"</h2>
      <button class="small" disabled={@is_closed} on.click={rehearsal.hold_or_release()}>
        <Icon name={if @is_held { icons.door_open } else { icons.hand }}/>
        if @is_held { "Release the gate" } else { "Hold the gate" }
      </button>
    </header>
    <GateVerdict/>
    // What was typed for one sale isn't carried into another, or past closing.
    <LeastRateField key={(rehearsal.sale_number, @is_closed)} is_closed={@is_closed}/>
    <LimitSlider is_closed={@is_closed}/>
    <BatchButtons/>
  </section>
}

view GateVerdict() {
  live outlook = rehearsal.outlook

  <div class="verdict" class.open={@outlook.allowance > 0} class.alarm={@outlook.is_over_limit}>
    (title, reason) = describe(@outlook, rehearsal.sale, rehearsal.has_started)
    <strong>{title}</strong>
    <p>{reason}</p>
  </div>
}

fn describe(outlook: Outlook, sale: Sale, has_started: Bool) -> (Text, Text) {
  verb = if has_started { "Admitting" } else { "Ready to admit" }
  admitting = "{verb} {outlook.rate_a_minute().with_commas()} a minute"
  match outlook.verdict {
    :closed => ("Closed for the night", "Nobody is let in after half an hour.")
    :held => ("Held by you", "The console admits nobody until you release it.")
    :over_limit => {
      peak = sale.checkout().percent(outlook.peak.load)
      ("Shut: over the limit", "The projection peaks at {peak}%, and the limit is {sale.limit}%.")
    }
    :room_for_everyone => ("Room for everyone", "The whole line fits under the limit.")
    :at_limit => ("Shut: at the limit", "There's no room until the wave passes.")
    :no_steady_pace => ("Shut: no steady pace", "A few would fit. Set a least rate to admit them.")
    :below_least_rate => {
      asked_for = sale.least_rate.with_commas()
      (admitting, "The limit has no room for the {asked_for} that you asked for.")
    }
    :at_least_rate => (admitting, "That's the least that you asked for.")
    :own_pace => (admitting, "That's a pace checkout can keep up with.")
  }
}
