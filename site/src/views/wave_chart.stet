// Checkout's load as it has been, and as it's projected to be.
import ../clock
import ../forecast
import ../rehearsal
import ../wave { Bar }

pub view WaveChart() {
  // The slot of the bar that the pointer or the keyboard has picked out.
  var pointed: Int? = none

  live capacity = rehearsal.checkout.capacity
  live bars = wave.bars(rehearsal.sale, rehearsal.supposing)
  live ceiling = wave.ceiling(@bars.map(bar => max(bar.load, bar.supposed)).max() else 0, @capacity)
  live peak = rehearsal.outlook.peak

  // Going back can take away the earliest bars.
  live nearest = @bars[max((@pointed else wave.past_ticks) - @bars[0].slot, 0)]

  <section class="panel chart" aria-label="The wave">
    <header>
      <h2>"The wave at checkout"</h2>
      <ul class="legend">
        <li class="pages">"Browsing"</li>
        <li class="payments">"Paying"</li>
        <li class="over">"Overload"</li>
        <li class="gate">"Admitted by the console"</li>
      </ul>
    </header>
    <div class="plot" style.--slots={wave.slots} style.--past={wave.past_ticks}>
      <div class="future"></div>
      <div
        class="bars"
        role="img"
        aria-label="Load at checkout. {peak_words(@peak)}"
        on.pointerleave={@pointed = none}
      >
        for bar in @bars {
          <LoadBar
            bar={bar}
            ceiling={@ceiling}
            class.pointed={@pointed is not none and bar.slot == @nearest.slot}
            on.pointerenter={@pointed = bar.slot}
            on.pointerleave={@pointed = none}
          />
        }
      </div>
      // This slider can't be seen. It lets the keyboard move along the bars.
      <input
        type="range"
        aria-label="Read the chart"
        aria-valuetext={bar_words(@nearest)}
        min={@bars[0].slot}
        max={wave.slots - 1}
        value={@nearest.slot}
        on.input={@pointed = value}
        on.focus={@pointed = @nearest.slot}
        on.blur={@pointed = none}
      />
      if @pointed is not none { <Reading bar={@nearest}/> }
      <div class="rule capacity" style.bottom="{share(@capacity, @ceiling)}%">
        <span>"Capacity"</span>
      </div>
      <div class="rule limit" style.bottom="{share(rehearsal.sale.limit_load(), @ceiling)}%">
        <span>"Limit {rehearsal.sale.limit}%"</span>
      </div>
      <div class="captions">
        <p class="peak" class.danger={rehearsal.outlook.is_over_limit}>{peak_words(@peak)}</p>
        if rehearsal.supposing > 0 { <p class="supposed">{supposed_words(@bars)}</p> }
      </div>
      if not rehearsal.has_started {
        <p class="hint">
          "Browsing is cheap, so a shop that let the whole line in would look healthy at first. "
          "Then the wave would arrive."
        </p>
      }
    </div>
    <Axis bars={@bars}/>
  </section>
}

fn share(part: Int, whole: Int) -> F64 { (F64(part) * 1000.0 / F64(max(whole, 1))).round() / 10.0 }

fn peak_words(peak: forecast.Peak) -> Text {
  if peak.load == 0 { return "Nobody is inside, so no load is projected" }
  "Projected to peak at {rehearsal.checkout.percent(peak.load)}% in {clock.span(peak.ahead)}"
}

fn bar_words(bar: Bar) -> Text {
  "{clock.time_of_day(bar.tick)} · {rehearsal.checkout.percent(bar.load)}%"
}

fn supposed_words(bars: [Bar]) -> Text {
  highest = rehearsal.checkout.percent(bars.map(bar => bar.supposed).max() else 0)
  "If {rehearsal.supposing.with_commas()} came in now: {highest}%"
}

// A data-tip would keep the words that it opened with, while the bars move on under it.
view Reading(bar: Bar) {
  <p class="reading" role="tooltip" style.--slot={bar.slot}>{bar_words(bar)}</p>
}

view LoadBar(bar: Bar, ceiling: Int, ...div) {
  // A projection is held to the limit, but a real load only does harm above capacity.
  live is_over = bar.load
    > (if bar.is_projected() { rehearsal.sale.limit_load() } else { rehearsal.checkout.capacity })

  <div
    class="bar"
    class.projected={bar.is_projected()}
    class.over={@is_over}
    class.slowed={bar.is_slowed}
    style.grid-column={bar.slot + 1}
    ...
  >
    if bar.supposed > bar.load { <b style.height="{share(bar.supposed, ceiling)}%"></b> }
    <div style.height="{share(bar.load, ceiling)}%">
      <i style.height="{share(bar.pages, bar.load)}%"></i>
    </div>
  </div>
}

view Axis(bars: [Bar]) {
  live busiest_gate = wave.busiest_gate(rehearsal.checkout)

  <div class="axis" aria-hidden="true" style.--slots={wave.slots}>
    for bar in bars {
      <div style.grid-column={bar.slot + 1}>
        <i style.height="{min(share(bar.admitted, @busiest_gate), 100.0)}%"></i>
        if bar.tick % (2 * clock.ticks_a_minute) == 0 {
          <span>{clock.hour_and_minute(bar.tick)}</span>
        }
      </div>
    }
  </div>
}
