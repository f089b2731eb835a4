// Puts the gate's verdict into words, and lights it as open or as an alarm.
import ../outlook { Outlook }
import ../rehearsal
import ../sale { Sale }

pub view GateVerdict() {
  live outlook = rehearsal.outlook

  <div class="verdict" class.open={@outlook.allowance > 0} class.alarm={@outlook.is_over_limit}>
    (title, reason) = describe(@outlook, rehearsal.sale, rehearsal.has_started)
    <strong>{title}</strong>
    <p>{reason}</p>
  </div>
}

fn describe(outlook: Outlook, sale: Sale, has_started: Bool) -> (Text, Text) {
  verb = if has_started { "Admitting" } else { "Ready to admit" }
  admitting = "{verb} {outlook.rate_a_minute().with_commas()} a minute"
  match outlook.verdict {
    :closed => ("Closed for the night", "Nobody is let in after half an hour.")
    :held => ("Held by you", "The console admits nobody until you release it.")
    :over_limit => {
      peak = sale.checkout().percent(outlook.peak.load)
      ("Shut: over the limit", "The projection peaks at {peak}%, and the limit is {sale.limit}%.")
    }
    :room_for_everyone => ("Room for everyone", "The whole line fits under the limit.")
    :at_limit => ("Shut: at the limit", "There's no room until the wave passes.")
    :no_steady_pace => ("Shut: no steady pace", "A few would fit. Set a least rate to admit them.")
    :below_least_rate => {
      asked_for = sale.least_rate.with_commas()
      (admitting, "The limit has no room for the {asked_for} that you asked for.")
    }
    :at_least_rate => (admitting, "That's the least that you asked for.")
    :own_pace => (admitting, "That's a pace checkout can keep up with.")
  }
}
