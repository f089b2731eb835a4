// The bars of the load chart: the last seven minutes, and then the projection.
import ./clock { ticks_a_minute }
import ./costs { Checkout, Costs }
import ./features { Switchboard }
import ./forecast { horizon }
import ./sale { Sale }

pub const past_ticks = 7 * ticks_a_minute
pub const slots = past_ticks + horizon

// The load in the tick that ends at `tick`. `pages` is the part of it that comes from browsing, and
// `supposed` is what it would be if some more shoppers came in now.
pub data Bar {
  key slot: Int,
  tick: Int,
  load: Int,
  pages: Int,
  supposed: Int = 0,
  admitted: Int = 0,
  is_slowed: Bool = false,
}

pub fn Bar.is_projected(self) -> Bool { @slot >= past_ticks }

pub fn bars(sale: Sale, supposing: Int) -> List<Bar> {
  past_bars(sale) + projected_bars(sale, supposing)
}

fn past_bars(sale: Sale) -> List<Bar> {
  shown = min(sale.now, past_ticks)
  List.filled_by(shown, index => {
    tick = sale.now - shown + index + 1
    sample = sale.history[tick - 1]
    Bar {
      slot: past_ticks - shown + index,
      tick,
      load: sample.activity.load,
      pages: sample.prices(sale.checkout()).load(sample.activity.browsing, 0),
      admitted: sample.admitted,
      is_slowed: not sample.slowdowns.is_empty(),
    }
  })
}

fn projected_bars(sale: Sale, supposing: Int) -> List<Bar> {
  loads = sale.projection()
  pages = forecast.project(sale.shop, sale.now, Costs { ..sale.prices(), payment: 0 })
  supposed = forecast.with_newcomers(loads, sale.prices(), supposing)
  List.filled_by(horizon, index => Bar {
    slot: past_ticks + index,
    tick: sale.now + index + 1,
    load: loads[index],
    pages: pages[index],
    supposed: supposed[index],
  })
}

// The admissions strip is full at this many in a tick. That's 400 for the usual checkout, and in
// proportion for one that can carry more visits or fewer.
pub fn busiest_gate(checkout: Checkout) -> Int {
  400 * visits_a_tick(checkout) / visits_a_tick(costs.usual)
}

fn visits_a_tick(checkout: Checkout) -> Int {
  checkout.capacity / forecast.footprint(costs.of_shop(Switchboard(), checkout)).sum()
}

// The load at the top of the chart. It moves in steps, so that the chart doesn't keep twitching.
pub fn ceiling(highest: Int, capacity: Int) -> Int {
  step = capacity / 4
  max(highest.ceil_div(step), 5) * step
}

expect ceiling(0, 10_000_000) == 12_500_000 and ceiling(12_500_001, 10_000_000) == 15_000_000
