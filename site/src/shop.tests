import ./line { Line }

const capacity = costs.usual.capacity

// The first three tickets browse for 17, 22 and 14 ticks.
fn shop_with(count: Size) -> Shop {
  var line = Line(), shop = Shop()
  for _ in 0..count { line.join(0, 99) }
  shop.enter(line.admit(count), 0)
  shop
}

test "browsing is cheap, and the cost comes minutes later" {
  var shop = shop_with(3)
  prices = Costs { page: 10, payment: 5000, buy_rate: 1000 }
  var loads = List<Int>()
  for now in 1..=22 { loads.push(shop.run(now, prices, capacity).load) }
  expect loads[..13].all(load => load == 30)
  expect loads[13..] == [5020, 20, 20, 5010, 10, 10, 10, 10, 5000]
  expect shop.orders == 3 and shop.is_empty()
}

test "those who don't want to buy leave without paying" {
  var shop = shop_with(3)
  for now in 1..=22 {
    _ = shop.run(now, Costs { page: 10, payment: 5000, buy_rate: 500 }, capacity)
  }

  expect (shop.orders, shop.just_looked) == (2, 1)
}

test "a payment that can't get through fails on its second try" {
  var shop = shop_with(1)
  prices = Costs { page: 10, payment: 2 * capacity, buy_rate: 1000 }
  for now in 1..=17 { expect shop.run(now, prices, capacity).failed == 0 }
  expect shop.run(18, prices, capacity).failed == 1
  expect shop.orders == 0 and shop.is_empty()
}

expect useful_work(capacity, capacity) == capacity
expect useful_work(16_000_000, capacity) == 8_000_000
expect useful_work(90_000_000, capacity) == 3_000_000
