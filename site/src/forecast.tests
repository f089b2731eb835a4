import ./line { Line }

const prices = Costs { page: 800, payment: 64_000, buy_rate: 600 }

fn let_in(edit line: Line, edit shop: Shop, count: Size, now: Int) {
  for _ in 0..count { line.join(now, now + 99) }
  shop.enter(line.admit(count), now)
}

test "one shopper costs a page at first, and most after three minutes" {
  loads = footprint(prices)
  expect loads[0] == 800

  // After 17 ticks, 58.7% are still browsing and 9.6% finish: 0.587 * 800 + 0.096 * 0.6 * 64,000.
  expect peak(loads) == Peak { load: 4156, ahead: 17 }
}

test "an empty shop projects no load" {
  expect project(Shop(), 7, prices) == List.filled(horizon, 0)
}

test "the projection comes true, to within 4% of capacity" {
  var line = Line(), shop = Shop(), now = 0
  for count in [900, 0, 0, 40, 300, 300, 0, 0, 0, 0, 0, 0, 150, 0, 500] {
    let_in(edit line, edit shop, count, now)
    now += 1
    _ = shop.run(now, prices)
  }

  projected = project(shop, now, prices)
  expect peak(projected).load > costs.capacity / 2
  for load in projected {
    now += 1
    expect (shop.run(now, prices).load - load).abs() < costs.from_percent(4)
  }

  expect shop.is_empty()
}

test "adding newcomers to a projection is the same as letting them in" (counts: List<u8>) {
  var line = Line(), shop = Shop()
  for now, count in counts {
    expected = with_newcomers(project(shop, now, prices), prices, count)
    let_in(edit line, edit shop, count, now)
    expect project(shop, now, prices) == expected
    _ = shop.run(now + 1, prices)
  }
}

test "a stuck payment counts toward the very next tick" {
  var line = Line(), shop = Shop()
  dear = Costs { page: 1, payment: 2 * costs.capacity, buy_rate: 1000 }
  let_in(edit line, edit shop, 1, 0)
  for now in 1..=17 { _ = shop.run(now, dear) }
  expect project(shop, 17, dear)[..2] == [2 * costs.capacity, 0]
}
