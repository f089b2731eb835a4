// The report on a finished sale, beside other ways that the same night could have gone.
import icons { Icon }
import ../clock
import ../ledger
import ../rehearsal
import ../report { Ending, Outcome }
import ./ledger_panel { LedgerPanel }
import ./log_panel { LogPanel }

// The small charts are cut off at this percentage of capacity.
const chart_top = 200

pub view Debrief() {
  var hands_off: Outcome? = none
  var without_gate: Outcome? = none
  var savings = ledger.savings(rehearsal.sale.history, rehearsal.checkout)

  // Each replay takes a moment, so the page is given a turn between them.
  task replay_the_night {
    await sleep(20ms)
    @hands_off = report.hands_off(rehearsal.sale)
    await sleep(20ms)
    @without_gate = report.without_gate(rehearsal.sale)
    for index in 0..@savings.size {
      await sleep(20ms)
      @savings[index] = report.appraise(rehearsal.sale, @savings[index])
    }
  }

  <div class="band">
    <section class="panel" aria-label="Debrief">
      <header>
        <hgroup>
          <h2 class="headline">"{rehearsal.sale.shop.orders.with_noun("order")} completed"</h2>
          <p role="status">{comparison(rehearsal.sale.shop.orders, @hands_off)}</p>
        </hgroup>
        <button class="primary" on.click={rehearsal.start_over()}>
          <Icon name={icons.rotate_ccw}/>"Rehearse again"
        </button>
      </header>
      <div class="runs">
        <Run title="Your night" outcome={report.outcome(rehearsal.sale)}/>
        <Run title="The console on its own" outcome={@hands_off}/>
        <Run title="No waiting room" outcome={@without_gate}/>
      </div>
      <small class="footnote">
        "Each has the same crowd and the same slowdowns, and the last keeps every feature on. "
        "The charts show checkout's load, up to twice its capacity."
      </small>
    </section>
    <Endings/>
  </div>
  <div class="band">
    <LedgerPanel savings={@savings} is_final={true}/>
    <LogPanel/>
  </div>
}

fn comparison(orders: Int, hands_off: Outcome?) -> Text {
  lead = orders - (hands_off?.orders else return "Replaying the night…")
  if lead == 0 {
    return "That's just what the console gets on its own. Can you beat it?"
  }

  "That's {lead.abs().with_commas()} {if lead > 0 { "more" } else { "fewer" }} than the console gets on its own."
}

view Run(title: Str, outcome: Outcome?) {
  <article class="run" aria-busy={outcome is none}>
    <h3>{title}</h3>
    if outcome is some(run) {
      <p><strong>{run.orders.with_commas()}</strong>" ordered"</p>
      <p class.danger={run.failed > 0}>"{run.failed.with_commas()} failed"</p>
      <NightChart loads={run.loads}/>
    }
  </article>
}

view NightChart(loads: [Int]) {
  live width = max(loads.size, clock.closing_tick)

  <svg
    viewBox="0 0 {@width} {chart_top}"
    preserveAspectRatio="none"
    role="img"
    aria-label="Load peaked at {loads.max() else 0}%"
  >
    <path class="overload" d={area(loads, chart_top)}/>
    <path class="load" d={area(loads, 100)}/>
    <path class="capacity" d="M0 {chart_top - 100}H{@width}"/>
  </svg>
}

// The outline of the loads as touching bars, none of which is higher than `top`.
fn area(loads: [Int], top: Int) -> Text {
  steps = loads.map(load => "V{chart_top - min(load, top)}h1").join("")
  "M0 {chart_top}{steps}V{chart_top}Z"
}

view Endings() {
  live joined = rehearsal.sale.line.joined

  <section class="panel" aria-label="Endings">
    <header><h2>"Where all {@joined.with_commas()} went"</h2></header>
    <dl class="endings">
      for ending in Ending.all {
        count = report.count(rehearsal.sale, ending)
        <div data-ending={ending.name} style.--share="{count * 100 / @joined}%">
          <dt>{ending.label}</dt>
          <dd>{count.with_commas()}</dd>
        </div>
      }
    </dl>
  </section>
}
