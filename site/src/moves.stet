// Everything that can be done to a sale. A night and its journal of moves are enough to play the
// whole sale again.
import json { Json }
import ./costs { Slowdown }
import ./features { Feature }
import ./figures

pub const min_limit = 50
pub const max_limit = 100

// The most that checkout's load may be projected to reach, as a percentage of its capacity.
pub type Limit = Int where min_limit <= it <= max_limit

pub const max_least_rate = 6000

// The fewest shoppers a minute that the console should admit, while they fit under the limit.
pub type LeastRate = Int where 0 <= it <= max_least_rate

// A batch that no line is longer than.
pub const whole_line = u32(figures.max_crowd)

pub type Move =
  | hold_gate(is_held: Bool)
  | set_limit(percent: Limit)
  | let_in(count: u32)
  | switch(feature: Feature, on: Bool)
  | hand_back(feature: Feature)
  | use_autopilot(on: Bool)
  | slow(slowdown: Slowdown, on: Bool)
  | set_least_rate(rate: LeastRate)

pub Move is Json

pub type Actor = engineer | console | fate

// `admitted` is how many the move let in, which may be fewer than its batch. It isn't saved, since
// making the move again finds it.
pub data Entry { tick: Int, actor: Actor, move: Move, admitted: Int = 0 }
pub Entry is Json { skip admitted }
