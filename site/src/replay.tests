import ./helpers

fn played(night: Night, turns: [(Move, u8)]) -> Sale {
  var sale = Sale(night)
  for (move, pause) in turns[..min(turns.size, 6)] {
    _ = sale.make(move, :engineer)
    helpers.play(edit sale, pause % 16)
  }

  sale
}

test "rewinding gives back exactly the sale that was" (night: Night, turns: List<(Move, u8)>) {
  earlier = played(night, turns)
  var later = copy earlier
  later.step()
  _ = later.make(:switch(:coupons, false), :engineer)
  later.step()
  expect rewound(later, earlier.now) == earlier
}

test "keeping a feature that was never off changes nothing" {
  var sale = played(:gremlins, [(:let_in(900), 9), (:slow(:bank, true), 12), (:set_limit(95), 3)])
  _ = sale.make(:switch(:coupons, true), :engineer)
  sale.run_until(the_end)
  expect keeping(sale, [:coupons]).history == sale.history
}

test "keeping a feature keeps what it needs, and no other" {
  var sale = Sale(:gremlins)
  _ = sale.make(:use_autopilot(false), :engineer)
  for feature in [Feature.videos, :photos, :coupons] {
    _ = sale.make(:switch(feature, false), :engineer)
  }

  sale.run_until(the_end)
  for sample in keeping(sale, [:videos]).history {
    expect Feature.all.filter(feature => not sample.board.is_on(feature)) == [:coupons]
  }
}

test "the rivals face the engineer's slowdowns, and none of their other moves" {
  sale =
    played(:lanterns, [(:hold_gate(true), 5), (:slow(:cache, true), 4), (:slow(:cache, false), 0)])
  for rival in [hands_off(sale), without_gate(sale)] {
    expect rival.history[..20].count(sample => sample.slowdowns == [:cache]) == 4
    expect rival.is_over() and not rival.is_held
  }

  open = without_gate(sale)
  expect open.line.admitted == open.line.joined and open.shop.failed > 5000
}
