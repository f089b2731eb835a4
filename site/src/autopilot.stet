// Chooses which features the console gives up, and when it brings them back. This only proposes a
// switch, and the switchboard still refuses any that a dependency forbids.
import ./clock { ticks_a_minute }
import ./costs
import ./features { Feature }
import ./forecast
import ./sale { Sale }

pub const long_wait = 5 * ticks_a_minute
const short_wait = ticks_a_minute

pub data Choice { feature: Feature, on: Bool }

// A long line is worth only the features that few shoppers would miss. An overload is worth any.
fn is_minor(feature: Feature) -> Bool { feature.appeal < 15 }

pub fn choose(sale: Sale) -> Choice? {
  claim if result is some(choice) { not sale.pinned.has(choice.feature) }

  if forecast.peak(sale.projection()).load > sale.checkout().capacity {
    return sacrifice(sale, switchable(sale, false))
  }

  // Anything less urgent is done once a minute, to let the last change take effect.
  if sale.now % ticks_a_minute != 0 or not sale.are_doors_open() { return none }
  if restore(sale) is some(choice) { return choice }
  if sale.longest_wait() < long_wait or sale.is_held { return none }
  sacrifice(sale, switchable(sale, false).filter(is_minor))
}

// The features that the console may switch this way now.
fn switchable(sale: Sale, on: Bool) -> List<Feature> {
  Feature.all.filter(
    feature => sale.board.is_on(feature) != on
      and not sale.pinned.has(feature)
      and sale.board.blockers(feature, on).is_empty()
  )
}

// Gives up whichever makes the most room for each buyer that it puts off.
fn sacrifice(sale: Sale, candidates: [Feature]) -> Choice? {
  (slowdowns, checkout) = (sale.slowdowns(), sale.checkout())
  best =
    try candidates.max_by(it => forecast.share_of_load(it, slowdowns, checkout) * 100 / it.appeal)
  Choice { feature: best, on: false }
}

// Brings back the most missed of the features that there's room for, once a whole tick has passed
// with no slowdown.
fn restore(sale: Sale) -> Choice? {
  if not (try sale.history.last()).slowdowns.is_empty() { return none }
  is_line_short = sale.longest_wait() <= short_wait
  candidates = switchable(sale, true)
    .filter(feature => (is_line_short or not is_minor(feature)) and has_room_for(sale, feature))
  Choice { feature: try candidates.max_by(feature => feature.appeal), on: true }
}

// While there's a line, the gate keeps the projection near the limit. So a feature may come back a
// little over it, which shuts the gate for a moment, but not so far that it's given up again.
fn has_room_for(sale: Sale, feature: Feature) -> Bool {
  safe_load = sale.checkout().from_percent(min(sale.limit + 7, 99))
  var board = sale.board
  _ = board.switch(feature, true)
  prices = costs.of_shop(board, sale.checkout())
  forecast.peak(forecast.project(sale.shop, sale.now, prices)).load <= safe_load
}
