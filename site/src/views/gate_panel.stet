// What the gate is doing and why, and the engineer's say in it.
import icons { Icon }
import ../rehearsal
import ./batch_buttons { BatchButtons }
import ./gate_verdict { GateVerdict }
import ./least_rate_field { LeastRateField }
import ./limit_slider { LimitSlider }

pub view GatePanel() {
  live is_held = rehearsal.sale.is_held
  live is_closed = not rehearsal.sale.are_doors_open()

  <section class="panel gate" aria-label="The gate">
    <header>
      <h2>"The gate"</h2>
      <button class="small" disabled={@is_closed} on.click={rehearsal.hold_or_release()}>
        <Icon name={if @is_held { icons.door_open } else { icons.hand }}/>
        if @is_held { "Release the gate" } else { "Hold the gate" }
      </button>
    </header>
    <GateVerdict/>
    // What was typed for one sale isn't carried into another, or past closing.
    <LeastRateField key={(rehearsal.sale_number, @is_closed)} is_closed={@is_closed}/>
    <LimitSlider is_closed={@is_closed}/>
    <BatchButtons/>
  </section>
}
