// The nights that can be rehearsed: who turns up, and what goes wrong.
import ./costs { Slowdown }

pub table Night | title: Str      | story: Str {
  lanterns      | "Lantern Night" | "Thousands are at the door, and the bank will wobble once."
  shout_out     | "The Shout-out" | "A calm start, until a film star posts the link."
  gremlins      | "Gremlins"      | "A steady crowd, and everything that can break will."
}

// How many join the line at this tick. Those at tick 0 were there before the doors opened.
pub fn Night.arrivals(self, tick: Int) -> Int {
  match self {
    :lanterns => if tick == 0 { 7000 } else { 40 + fading(240, tick, 170) }
    :shout_out => if tick == 0 { 2500 } else { 85 + fading(1100, tick - 48, 32) }
    :gremlins => if tick == 0 { 4000 } else { 70 + fading(90, tick, 180) }
  }
}

// A rush that starts at `height`, and has died away after `length` ticks.
fn fading(height: Int, elapsed: Int, length: Int) -> Int {
  if 0 <= elapsed < length { height * (length - elapsed) / length } else { 0 }
}

// The slowdown that strikes, unannounced, at this tick.
pub table mishap(night: Night, tick: Int) -> Slowdown? {
  :lanterns  | 66        => :bank
  :shout_out | 60        => :cache
  :gremlins  | 30 or 132 => :cache
  :gremlins  | 72        => :failover
  :gremlins  | 126       => :bank
  _          | _         => none
}
