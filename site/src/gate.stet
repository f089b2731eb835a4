// How many shoppers the console may admit, given what they'll cost later.

// Whether the projection stays within the limit at every tick, with `count` more shoppers inside.
pub spec fn fits(count: Int, projected: [Int], footprint: [Int], limit: Int) -> Bool {
  every tick in 0..projected.size { projected[tick] + count * footprint[tick] <= limit }
}

// The rate to ask for: the highest that could be kept up, tick after tick, without the projection
// crossing the limit. Taking all the room at once would send shoppers through in lumps, with
// checkout idle in between. This only proposes, and `room_for` decides.
pub fn pace(projected: [Int], footprint: [Int], limit: Int) -> Size {
  // A crowd never behaves exactly as projected, so a little is held back for chance.
  steady = limit / footprint.sum() * 95 / 100
  stream = List.filled_by(footprint.size, tick => footprint[..tick + 1].sum())
  room_for(steady, projected, stream, limit)
}

// Returns how many of `wanted` shoppers can come in now.
pub fn room_for(wanted: Size, projected: [Int], footprint: [Int], limit: Int) -> Size {
  require footprint.size == projected.size
  claim result <= wanted

  // Nobody is admitted while the projection is over the limit.
  claim if projected.any(load => load > limit) { result == 0 }

  // Those who are admitted don't take it over the limit either.
  claim result == 0 or fits(result, projected, footprint, limit)

  // Of those who are wanted, all who fit come in. `pace` may want fewer than would fit.
  claim result == wanted
    or not fits(0, projected, footprint, limit)
    or not fits(result + 1, projected, footprint, limit)

  var room = wanted
  for tick, load in projected {
    if load > limit { return 0 }
    if footprint[tick] > 0 { room = min(room, (limit - load) / footprint[tick]) }
  }

  room
}

// The second tick has less to spare for each shopper, though the first is busier.
expect room_for(99, [90, 40, 0], [1, 20, 0], 100) == 3
expect room_for(2, [90, 40, 0], [1, 20, 0], 100) == 2
expect room_for(99, [0, 0, 100], [1, 20, 0], 100) == 5
expect room_for(99, [0, 0, 101], [1, 20, 0], 100) == 0

// A shopper costs 10 in all, so a limit of 1,000 could carry 100 of them a tick.
expect pace([0, 0], [1, 9], 1000) == 95
expect pace([200, 750], [1, 9], 1000) == 25
