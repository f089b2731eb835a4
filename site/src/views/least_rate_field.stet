// The field for the fewest shoppers a minute that the console should admit.
import ../moves { LeastRate, max_least_rate }
import ../numbers { read_whole_number }
import ../rehearsal
import ../wording { describe_whole_number }

pub view LeastRateField(is_closed: Bool) {
  live setting = rehearsal.sale.least_rate.with_commas()
  var text = @setting
  var is_refused = false

  fn enter() {
    rate = read_least_rate(@text)
    @is_refused = rate is none
    _ = rehearsal.make(:set_least_rate(rate else return))
    @text = @setting
  }

  <div class="least">
    <label for="least-rate">"Admit at least"</label>
    <input
      id="least-rate"
      autocomplete="off"
      inputmode="numeric"
      enterkeyhint="done"
      aria-describedby="least-rate-unit about-least-rate"
      aria-invalid={@is_refused}
      disabled={is_closed}
      value={edit @text}
      on.change={enter()}
    />
    <span id="least-rate-unit">"a minute"</span>
    <div id="about-least-rate">
      <small class.covered={@is_refused}>
        "Keeps the line moving, for as long as the limit has room."
      </small>
      if @is_refused {
        <small class="problem" role="alert">
          "Enter {describe_whole_number(0, max_least_rate)}. It's still {@setting}."
        </small>
      }
    </div>
  </div>
}

fn read_least_rate(text: Str) -> LeastRate? { LeastRate.of(try read_whole_number(text)) }
