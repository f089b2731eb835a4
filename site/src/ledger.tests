import ./costs { Slowdown }
import ./features { Switchboard }
import ./shop { Activity }

fn busy_tick(off: [Feature], slowdowns: List<Slowdown>) -> Sample {
  var board = Switchboard()
  for feature in off { _ = board.switch(feature, false) }
  activity = Activity {
    browsing: 2000,
    finished_browsing: 500,
    paying: 100,
    load: 0,
    orders: 0,
    failed: 0,
  }

  Sample { admitted: 0, board, slowdowns, activity }
}

expect savings([busy_tick([], [])], costs.usual).is_empty()

// Bundles cost 2,000 * 40 + 100 * 4,000 = 480,000 in a tick, or 800,000 with a slow bank. A visit
// without them costs about 51,100, or 81,100, so that's 9.4 and 9.9 visits.
test "a saving counts only the ticks that its feature was off, at that time's prices" {
  history = [busy_tick([], []), busy_tick([:bundles], []), busy_tick([:bundles], [:bank])]
  expect savings(history, costs.usual)
    == [Saving { feature: :bundles, ticks_off: 2, load_saved: 64, room_made: 19, put_off: 8 }]
}

// With 30% buyers, a visit without bundles costs about 31,400, and 296 buy where 300 would.
test "a saving is measured by the night's own capacity and buyers" {
  expect savings([busy_tick([:bundles], [])], Checkout { capacity: 2_560_000, buyers: 300 })
    == [Saving { feature: :bundles, ticks_off: 1, load_saved: 187, room_made: 15, put_off: 2 }]
}
