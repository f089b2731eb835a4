import ./helpers { close_together, night_of, played, troubled_diwali }

test "rewinding gives back exactly the sale that was" (night: Night, turns: List<(Move, u8)>) {
  (moves, until) = close_together(turns, 6, 15)
  earlier = played(night, moves, until: until)
  var later = copy earlier
  later.step()
  _ = later.make(:switch(:coupons, false), :engineer)
  later.step()
  expect rewound(later, earlier.now) == earlier
}

test "keeping a feature that was never off changes nothing" {
  sale = played(:gremlins, [
    (0, :let_in(900)),
    (9, :slow(:bank, true)),
    (21, :set_limit(95)),
    (24, :switch(:coupons, true)),
  ])
  expect keeping(sale, [:coupons]).history == sale.history
}

test "keeping a feature keeps what it needs, and no other" {
  sale = played(:gremlins, [
    (0, :use_autopilot(false)),
    (0, :switch(:videos, false)),
    (0, :switch(:photos, false)),
    (0, :switch(:coupons, false)),
  ])
  for sample in keeping(sale, [:videos]).history {
    expect Feature.all.filter(feature => not sample.board.is_on(feature)) == [:coupons]
  }
}

test "the rivals face the engineer's slowdowns, and none of their other moves" {
  moves: List<(Int, Move)> = [
    (0, :hold_gate(true)), (5, :slow(:cache, true)), (9, :slow(:cache, false)),
  ]
  sale = played(:lanterns, moves, until: 9)
  for rival in [hands_off(sale), without_gate(sale)] {
    expect rival.history[..20].count(sample => sample.slowdowns == [:cache]) == 4
    expect rival.is_over() and not rival.is_held
  }

  open = without_gate(sale)
  expect open.line.admitted == open.line.joined and open.shop.failed > 5000
}

// The old page let the engineer end the trouble, and then inject and end the same slowdown.
test "an old script's moves on the night's trouble are left out of it, and of every replay" {
  moves = [(66, false), (70, true), (72, false), (80, true), (90, false)].map(
    ((tick, on)) => by_engineer(tick, :slow(:bank, on))
  )
  sale = resumed(Script { moves, now: the_end })
  expect script_of(sale).moves.is_empty()
  for replay in [
    sale,
    rewound(sale, 99),
    keeping(sale, [:videos]),
    hands_off(sale),
    without_gate(sale),
  ] {
    slow_ticks = replay.history.map(sample => sample.slowdowns == [:bank])
    expect slow_ticks.count(it => it) == 18 and slow_ticks[66..84].all(it => it)
  }
}

fn spread_over_the_night(turns: [(Move, u8)]) -> List<(Int, Move)> {
  var moves = List<(Int, Move)>(), tick = 0
  for (move, pause) in turns {
    tick += pause % 8 * 6
    moves.push((tick, move))
  }

  moves
}

// If a replay drifted, the debrief would credit the drift to a sacrifice.
test "a whole night replays exactly, and can be gone back into" (
  night: Night,
  turns: List<(Move, u8)>,
  ticks_back: u8,
) {
  set_time_limit(120s)
  moves = spread_over_the_night(turns)
  sale = played(night, moves)
  expect keeping(sale, []).history == sale.history
  expect resumed(json.decode<Script>(json.encode(script_of(sale)))) == sale
  tick = max(sale.now - ticks_back, 0)
  expect rewound(sale, tick) == played(night, moves, until: tick)
}

test "another night keeps the settings, but not a batch that was let in" {
  sale = played(
    :lanterns,
    [(0, :set_limit(60)), (0, :let_in(9)), (0, :switch(:coupons, false))],
    until: 0,
  )
  expect moved_to(sale, :gremlins)
    == played(:gremlins, [(0, :set_limit(60)), (0, :switch(:coupons, false))], until: 0)
}

test "the savings' replays repeat the least rate, and the rivals don't use it" {
  set_time_limit(120s)
  sale = played(:lanterns, [(0, :set_least_rate(1200)), (2, :set_least_rate(1000))])
  expect keeping(sale, [:videos]).history[..3].map(sample => sample.admitted) == [200, 200, 167]
  expect hands_off(sale) == hands_off(Sale(:lanterns))
  expect without_gate(sale) == without_gate(Sale(:lanterns))
}

test "another night doesn't keep this one's trouble" {
  sale = played(night_of(troubled_diwali), [(0, :slow(:bank, true))], until: 0)
  expect moved_to(sale, :gremlins) == played(:gremlins, [(0, :slow(:bank, true))], until: 0)
  expect moved_to(sale, sale.night) == sale
}

test "a kept feature stays on, though the engineer told the console that it may switch" {
  sale = played(:lanterns, [(0, :use_autopilot(false)), (1, :use_autopilot(true))])
  expect sale.history.any(sample => not sample.board.is_on(:videos))
  expect keeping(sale, [:videos]).history.all(sample => sample.board.is_on(:videos))
}
