import ./costs { usual }
import ./line { Line }
import ./nights { Night }
import ./sale { Sale, the_end }

const prices = Costs { page: 800, payment: 64_000, buy_rate: 600 }

fn let_in(edit line: Line, edit shop: Shop, count: Size, now: Int) {
  for _ in 0..count { line.join(now, now + 99) }
  shop.enter(line.admit(count), now)
}

test "one shopper costs a page at first, and most after three minutes" {
  loads = footprint(prices)
  expect loads[0] == 800

  // After 17 ticks, 58.7% are still browsing and 9.6% finish: 0.587 * 800 + 0.096 * 0.6 * 64,000.
  expect peak(loads) == Peak { load: 4156, ahead: 17 }
}

test "an empty shop projects no load" {
  expect project(Shop(), 7, prices) == List.filled(horizon, 0)
}

test "for one small crowd, the projection comes true to within 4% of capacity" {
  var line = Line(), shop = Shop(), now = 0
  for count in [900, 0, 0, 40, 300, 300, 0, 0, 0, 0, 0, 0, 150, 0, 500] {
    let_in(edit line, edit shop, count, now)
    now += 1
    _ = shop.run(now, prices, usual.capacity)
  }

  projected = project(shop, now, prices)
  expect peak(projected).load > usual.capacity / 2
  for load in projected {
    now += 1
    expect (shop.run(now, prices, usual.capacity).load - load).abs() < usual.from_percent(4)
  }

  expect shop.is_empty()
}

test "adding newcomers to a projection is the same as letting them in" (counts: List<u8>) {
  var line = Line(), shop = Shop()
  for now, count in counts {
    expected = with_newcomers(project(shop, now, prices), prices, count)
    let_in(edit line, edit shop, count, now)
    expect project(shop, now, prices) == expected
    _ = shop.run(now + 1, prices, usual.capacity)
  }
}

test "a stuck payment counts toward the very next tick" {
  var line = Line(), shop = Shop()
  dear = Costs { page: 1, payment: 2 * usual.capacity, buy_rate: 1000 }
  let_in(edit line, edit shop, 1, 0)
  for now in 1..=17 { _ = shop.run(now, dear, usual.capacity) }
  expect project(shop, 17, dear)[..2] == [2 * usual.capacity, 0]
}

// How far each tick's load was above its projection, on a night with no moves. The projection is
// the one made `ahead` ticks earlier, with everyone who came in since added to it. A tick is left
// out if the prices changed in between.
fn misses(night: Night, ahead: Int) -> List<Int> {
  var sale = Sale(night), projections = List<List<Int>>()
  while not sale.is_over() {
    projections.push(sale.projection())
    sale.step()
  }

  var found = List<Int>()
  for from in 0..=sale.history.size - ahead {
    stretch = sale.history[from..from + ahead]
    if stretch.any(sample => sample.prices(usual) != stretch[0].prices(usual)) { continue }
    each_one = footprint(stretch[0].prices(usual))
    var expected = projections[from][ahead - 1]
    for later, sample in stretch { expected += sample.admitted * each_one[ahead - 1 - later] }
    found.push(stretch[ahead - 1].activity.load - expected)
  }

  found
}

// README.md quotes these. One payment is about 0.6% of capacity, and the console knows only the
// odds, so a tick with twenty payers more or fewer than expected is a long way off.
test "on the real nights, a tick misses by up to 15% of capacity, but the misses cancel out" {
  (night, ahead) = (each(Night.lanterns, :shout_out, :gremlins), each(1, 17))
  found = misses(night, ahead)
  expect found.size > 40
  expect found.all(miss => miss.abs() < usual.from_percent(15))
  expect found.sum(miss => miss.abs()) / found.size < usual.from_percent(4)
  expect found.sum().abs() / found.size < usual.from_percent(1) / 4
}

test "the worst misses one tick ahead, in whole percent of capacity" {
  worst = nights.made_up.map(night => {
    percents = misses(night, 1).map(miss => miss / usual.from_percent(1))
    (percents.min() else 0, percents.max() else 0)
  })

  expect worst == [(-7, 7), (-14, 12), (-9, 10)]
}

test "left to the console, a real load passes the limit, but only a slowdown overloads checkout" {
  var sale = Sale(each(Night.lanterns, :shout_out, :gremlins))
  sale.run_until(the_end)
  calm = sale.history.filter(sample => sample.slowdowns.is_empty())
  expect 93 < usual.percent(calm.map(sample => sample.activity.load).max() else 0) <= 96
  expect sale.shop.failed == 0
}
