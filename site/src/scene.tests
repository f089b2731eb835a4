import ./figures { Figures }
import ./helpers { night_of, play, stampede }

test "there's a dot for every five shoppers, on their own side of the gate" {
  var sale = Sale(:lanterns)
  _ = sale.make(:let_in(1000), :engineer)
  scene = of(sale, 1.0)
  expect (scene.waiting.size, scene.browsing.size) == (1200, 200)
  expect scene.waiting.all(dot => 0.0 <= dot.x <= gate_x)
  expect scene.browsing.all(dot => dot.x == gate_x)
}

test "a batch moves toward checkout as a wave" {
  var sale = Sale(:lanterns)
  _ = sale.make(:let_in(1000), :engineer)
  _ = sale.make(:hold_gate(true), :engineer)
  halfway = (gate_x + checkout_x) / 2.0
  play(edit sale, 3)
  expect of(sale, 1.0).browsing.all(dot => gate_x < dot.x <= halfway)
  play(edit sale, 14)
  expect of(sale, 1.0).browsing.all(dot => halfway < dot.x <= checkout_x)
}

test "lanterns count the orders, and fallen dots the failed payments" {
  var sale = Sale(:lanterns)
  _ = sale.make(:use_autopilot(false), :engineer)
  _ = sale.make(:let_in(5000), :engineer)
  play(edit sale, 30)
  scene = of(sale, 0.5)
  expect scene.lanterns.size == sale.shop.orders / 100 > 0
  expect scene.fallen.size == sale.shop.failed / 5 > scene.lanterns.size
}

test "a small crowd and a large one are drawn at their own scales" {
  (figures, dot, lantern_orders) =
    each((Figures { ..stampede, at_door: 300 }, 1, 10), (stampede, 20, 250))
  var sale = Sale(night_of(figures))
  _ = sale.make(:let_in(100_000), :engineer)
  expect of(sale, 1.0).browsing.size == figures.at_door / dot
  play(edit sale, 40)
  expect of(sale, 1.0).lanterns.size == sale.shop.orders / lantern_orders > 0
}
