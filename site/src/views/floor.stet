// The shop floor from left to right: the line, the gate, the pages, checkout and the orders.
import ../clock
import ../rehearsal
import ../scene
import ./floor_picture { FloorPicture }
import ./night_list { NightList }

pub view Floor() {
  live scale = scene.scale_of(rehearsal.sale.night)

  <section class="panel floor" aria-label="The shop floor">
    <Readouts/>
    <div class="stage">
      <FloorPicture/>
      if rehearsal.has_started {
        <p class="key">
          "A dot is {@scale.shoppers_a_dot.with_noun("shopper")}. A lantern is {@scale.orders_a_lantern} orders."
        </p>
      } else {
        <Briefing/>
      }
    </div>
  </section>
}

view Readouts() {
  live line = rehearsal.sale.line
  live shop = rehearsal.sale.shop
  live load = rehearsal.checkout.percent(rehearsal.sale.latest_load())

  <dl class="figures">
    <Readout name="Waiting" value={@line.waiting.size.with_commas()} note={line_note()}/>
    <Readout
      name="Admitting"
      value="{rehearsal.outlook.rate_a_minute().with_commas()}/min"
      note={ticket_note()}
    />
    <Readout
      name="Browsing"
      value={@shop.browsing.size.with_commas()}
      note="{@shop.just_looked.with_commas()} left without buying"
    />
    <Readout
      name="Checkout load"
      value="{@load}%"
      note="{@shop.paying.size.with_commas()} stuck paying"
      is_bad={@load > 100}
    />
    <Readout
      name="Orders"
      value={@shop.orders.with_commas()}
      note="{@shop.failed.with_noun("payment")} failed"
      is_bad={@shop.failed > 0}
    />
  </dl>
}

fn line_note() -> Text {
  gave_up = "{rehearsal.sale.line.gave_up.with_commas()} gave up"
  if not rehearsal.sale.are_doors_open() { return gave_up }
  "Longest wait {clock.span(rehearsal.sale.longest_wait())} · {gave_up}"
}

fn ticket_note() -> Text {
  if not rehearsal.sale.are_doors_open() { return "The doors are closed" }
  next = rehearsal.sale.line.waiting.first() else return "Nobody is in line"
  "Next is ticket {next.ticket.with_commas()}"
}

view Readout(name: Str, value: Str, note: Str, is_bad: Bool = false) {
  <div data-figure={name}>
    <dt>{name}</dt>
    <dd class="value">{value}</dd>
    <dd class="note" class.danger={is_bad}>{note}</dd>
  </div>
}

view Briefing() {
  <div class="briefing">
    <h2>"Whoever gets in now reaches checkout in about three minutes."</h2>
    <p>
      "The console projects that wave and sets the gate. You have half an hour to land as many orders as you can."
    </p>
    <NightList/>
  </div>
}
