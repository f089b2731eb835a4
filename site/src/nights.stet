// The nights that can be rehearsed: who turns up, and what goes wrong.
import unicode
import ./clock { tick_seconds, ticks_a_minute }
import ./costs { Checkout, Slowdown }
import ./figures { Figures }

pub const longest_name = 30

pub type Name = Text
  where it == unicode.trim(it) and 1 <= unicode.grapheme_count(it) <= longest_name

// A night that the engineer has described. Its id stays the same when it's edited.
pub data OwnNight { id: Text, name: Name, figures: Figures }

// An own night carries its figures with it, so nothing that's edited later can reach a sale.
pub type Night = lanterns | shout_out | gremlins | own(OwnNight)

pub const made_up: List<Night> = [:lanterns, :shout_out, :gremlins]

pub fn Night.title(self) -> Text {
  match self {
    :lanterns => "Lantern Night"
    :shout_out => "The Shout-out"
    :gremlins => "Gremlins"
    :own(own) => own.name
  }
}

pub fn Night.story(self) -> Text {
  match self {
    :lanterns => "Thousands are at the door, and the bank will wobble once."
    :shout_out => "A calm start, until a film star posts the link."
    :gremlins => "A steady crowd, and everything that can break will."
    :own(own) => "A crowd of {own.figures.crowd().with_commas()}"
  }
}

pub fn Night.checkout(self) -> Checkout {
  // The limit is a share of this capacity. A tick is ten seconds, and a payment costs 64,000.
  claim result.capacity
    == if self is :own(night) { night.figures.payments_a_second * 640_000 } else { 10_000_000 }

  :own(own) = self else return costs.usual
  Checkout {
    capacity: own.figures.payments_a_second * tick_seconds * costs.full_payment_cost,
    buyers: own.figures.buyer_percent * 10,
  }
}

// How many join the line at this tick. Those at tick 0 were there before the doors opened.
pub fn Night.arrivals(self, tick: Int) -> Int {
  match self {
    :lanterns => if tick == 0 { 7000 } else { 40 + fading(240, tick, 170) }
    :shout_out => if tick == 0 { 2500 } else { 85 + fading(1100, tick - 48, 32) }
    :gremlins => if tick == 0 { 4000 } else { 70 + fading(90, tick, 180) }
    :own(own) => own.figures.joined_by(tick) - own.figures.joined_by(tick - 1)
  }
}

// A rush that starts at `height`, and has died away after `length` ticks.
fn fading(height: Int, elapsed: Int, length: Int) -> Int {
  if 0 <= elapsed < length { height * (length - elapsed) / length } else { 0 }
}

// Whether this slowdown strikes, unannounced, at this tick.
pub fn strikes(night: Night, tick: Int, slowdown: Slowdown) -> Bool {
  match night {
    :lanterns => (tick, slowdown) is (66, :bank)
    :shout_out => (tick, slowdown) is (60, :cache)
    :gremlins => (tick, slowdown) is (30 | 132, :cache) | (72, :failover) | (126, :bank)
    :own(own) =>
      own.figures.troubles.any(it => it.slowdown == slowdown and it.minute * ticks_a_minute == tick)
  }
}
