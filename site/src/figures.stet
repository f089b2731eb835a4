// The figures that describe a night of the engineer's own. Their limits are on the types, so no
// night outside them can be built, or read from the browser's storage.
import json { Json }
import ./clock { closing_tick, sale_minutes, ticks_a_minute }
import ./costs { Slowdown, slowdown_minutes }

pub const max_crowd = 100_000
pub const max_arrivals = 20_000
pub const min_payments = 1
pub const max_payments = 100
pub const min_buyers = 5
pub const max_buyers = 95
pub const max_troubles = 6

pub type AtDoor = Int where 0 <= it <= max_crowd
pub type Arrival = Int where 0 <= it <= max_arrivals
pub type Payments = Int where min_payments <= it <= max_payments
pub type BuyerPercent = Int where min_buyers <= it <= max_buyers
pub type Minute = Int where 0 <= it < sale_minutes

// How many join the line in each minute. The last repeats until closing.
pub type Arrivals = List<Arrival> where 1 <= it.size <= sale_minutes

pub data Trouble { slowdown: Slowdown, minute: Minute }

pub type Troubles = List<Trouble> where it.size <= max_troubles and are_apart(it)

pub data Figures {
  at_door: AtDoor,
  arrivals: Arrivals,
  payments_a_second: Payments,
  buyer_percent: BuyerPercent,
  troubles: Troubles,
} where 1 <= crowd_of(at_door, arrivals) <= max_crowd

pub Figures is Json

// Whether one would strike while the other, of the same kind, was still under way.
pub fn Trouble.clashes_with(self, other: Trouble) -> Bool {
  @slowdown == other.slowdown and (@minute - other.minute).abs() < slowdown_minutes
}

fn are_apart(troubles: [Trouble]) -> Bool {
  every later in 0..troubles.size {
    every earlier in 0..later { not troubles[earlier].clashes_with(troubles[later]) }
  }
}

// The arrivals in every minute of the sale.
pub fn each_minute(arrivals: Arrivals) -> List<Int> {
  List.filled_by(sale_minutes, minute => Int(arrivals[min(minute, arrivals.size - 1)]))
}

pub fn crowd_of(at_door: AtDoor, arrivals: Arrivals) -> Int {
  at_door + each_minute(arrivals).sum()
}

pub fn Figures.crowd(self) -> Int { crowd_of(@at_door, @arrivals) }

// How many have joined the line by this tick. Nobody joins at closing time, so the last minute's
// last sixth comes a tick early.
pub fn Figures.joined_by(self, tick: Int) -> Int {
  if tick < 0 { return 0 }
  if tick >= closing_tick - 1 { return @crowd() }
  (minute, steps) = (tick / ticks_a_minute, tick % ticks_a_minute)
  arrivals = each_minute(@arrivals)
  @at_door + arrivals[..minute].sum() + arrivals[minute] * steps / ticks_a_minute
}
