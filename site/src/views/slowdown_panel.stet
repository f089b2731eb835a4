// Slowdowns to inject, and those that are under way.
import icons { Icon }
import ../clock
import ../costs { Slowdown }
import ../rehearsal
import ../sale { slowdown_ticks }

table icon(slowdown: Slowdown) -> icons.Drawing {
  :bank     => icons.credit_card
  :cache    => icons.snowflake
  :failover => icons.database
}

pub view SlowdownPanel() {
  <section class="panel" aria-label="Slowdowns">
    <header>
      <h2>"Slowdowns"</h2>
      <small>"Each lasts {clock.span(slowdown_ticks)}"</small>
    </header>
    <ul>
      for slowdown in Slowdown.all { <SlowdownRow slowdown={slowdown}/> }
    </ul>
  </section>
}

view SlowdownRow(slowdown: Slowdown) {
  live ticks_left =
    (rehearsal.sale.slow_until.get(slowdown) else rehearsal.sale.now) - rehearsal.sale.now
  live is_active = @ticks_left > 0
  live verb = if @is_active { "End" } else { "Inject" }

  <li class.active={@is_active} style.--left="{@ticks_left * 100 / slowdown_ticks}%">
    <Icon name={icon(slowdown)}/>
    <div>
      <strong>
        {slowdown.label}
        if @is_active { <span>" · {clock.span(@ticks_left)} left"</span> }
      </strong>
      <small>{slowdown.effect}</small>
    </div>
    if rehearsal.sale.is_trouble(slowdown) {
      <span class="trouble">"Tonight's trouble"</span>
    } else {
      <button
        class="small"
        aria-label="{@verb} {slowdown.label}"
        on.click={_ = rehearsal.make(:slow(slowdown, not @is_active))}
      >
        {@verb}
      </button>
    }
  </li>
}
