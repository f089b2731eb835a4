import ./helpers { play }
import ./nights { Night }

// Each switch that the console has made, and the tick that it made it at.
fn switches(sale: Sale) -> List<(Int, Feature, Bool)> {
  sale.journal.filter_map(entry => match entry.move {
    :switch(feature, on) if entry.actor == :console => (entry.tick, feature, on)
    else => none
  })
}

test "a five-minute wait costs one minor feature a minute, and no major one" {
  var sale = Sale(:lanterns)
  play(edit sale, 66)
  expect switches(sale)
    == [(30, :gift_wrap, false), (36, :videos, false), (42, :bundles, false), (48, :photos, false)]
}

test "an overload costs major features too, which come back after it" {
  var sale = Sale(:lanterns)
  play(edit sale, 72)
  expect not sale.board.is_on(:delivery) and not sale.board.is_on(:coupons)
  play(edit sale, 48)
  expect Feature.all.all(feature => sale.board.is_on(feature) == not is_minor(feature))
}

test "a feature that the engineer pinned is left alone until it's handed back" {
  var sale = Sale(:lanterns)
  _ = sale.make(:switch(:videos, true), :engineer)
  play(edit sale, 60)
  expect sale.board.is_on(:videos) and sale.board.is_on(:photos)
  expect sale.make(:hand_back(:videos), :engineer)
  play(edit sale, 12)
  expect not sale.board.is_on(:videos)
}

test "no feature is given up for a line that the engineer is holding" {
  var sale = Sale(:lanterns)
  _ = sale.make(:hold_gate(true), :engineer)
  play(edit sale, 60)
  expect switches(sale).is_empty()
}

test "without the console's sacrifices, a slow bank makes payments fail" {
  var helped = Sale(:lanterns), alone = Sale(:lanterns)
  _ = alone.make(:use_autopilot(false), :engineer)
  play(edit helped, 90)
  play(edit alone, 90)
  expect switches(alone).is_empty()
  expect helped.shop.failed == 0 and alone.shop.failed == 492
}

test "major features come back under a high limit too, though the line is still long" {
  var sale = Sale(:lanterns)
  _ = sale.make(:set_limit(95), :engineer)
  play(edit sale, 120)
  expect sale.longest_wait() > short_wait
  expect [Feature.reviews, :coupons, :stock].all(feature => sale.board.is_on(feature))
}

test "a minor feature comes back while the line is short" {
  var sale = Sale(:shout_out)
  expect sale.make(:switch(:videos, false), :engineer) and sale.make(:hand_back(:videos), :engineer)
  play(edit sale, 6)
  expect switches(sale) == [(6, :videos, true)]
}

test "no feature is brought back into an overload, even under the highest limit" {
  var sale = Sale(each(Night.lanterns, :shout_out, :gremlins)), returns = 0
  _ = sale.make(:set_limit(100), :engineer)
  while not sale.is_over() {
    sale.step()
    if switches(sale).last() is some((tick, _, true)) and tick == sale.now {
      returns += 1
      projected = forecast.project(sale.shop, sale.now, costs.of_shop(sale.board, costs.usual))
      expect projected.all(load => load < costs.usual.capacity)
    }
  }

  expect returns > 0
}

// The night's failover ends at tick 90. A slow bank alone leaves the projection at 65%.
test "no feature is given up for a slowdown that has just ended" {
  var sale = Sale(:gremlins)
  play(edit sale, 89)
  expect sale.make(:slow(:bank, true), :engineer) and sale.board.is_on(:coupons)
  play(edit sale, 1)
  expect sale.slowdowns() == [:bank] and sale.board.is_on(:coupons)
}
