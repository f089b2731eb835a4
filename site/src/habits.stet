// How simulated shoppers behave. Each habit follows from the shopper's ticket, so a night can be
// played again with the very same crowd. The console only knows the odds, and never one
// shopper's habits.

// Of a thousand shoppers, how many finish browsing after each number of ticks. Nobody takes less
// than a minute and a half, and three minutes is the most common.
pub const finishing: List<Int> = [
  0, 0, 0, 0, 0, 0, 0, 0, 0, 2, 6, 14, 26, 42, 60, 77, 90, 96, 97, 91, 82, 71, 59, 48, 38, 29, 22,
  16, 12, 8, 6, 4, 2, 1, 1,
]

pub const longest_browse = finishing.size - 1

// Of a thousand shoppers, how many are still browsing after each number of ticks.
pub const staying = List.filled_by(finishing.size, age => 1000 - finishing[..age + 1].sum())

const browse_ticks_by_draw = List.filled_by(1000, draw => staying.count(left => left > draw))

// Returns a number from 0 to 999. Stepping round a circle by an awkward stride spreads neighbors
// evenly, so that a difference between two runs comes from the engineer and not from luck.
fn draw(ticket: Int, stride: Int) -> Int { (ticket * stride).floor_mod(100_000) / 100 }

pub fn browse_ticks(ticket: Int) -> Int { browse_ticks_by_draw[draw(ticket, 61_803)] }

// `buy_rate` is how many shoppers in a thousand go on to pay.
pub fn wants_to_buy(ticket: Int, buy_rate: Int) -> Bool { draw(ticket, 41_421) < buy_rate }

// A shopper waits from 6 to 26 minutes before giving up.
pub fn patience(ticket: Int) -> Int { 36 + draw(ticket, 73_207) * 120 / 1000 }
