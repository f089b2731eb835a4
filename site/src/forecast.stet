// Projects checkout's load from everyone who is already inside. A projection has a load for each
// coming tick, until the slowest shopper must have left, and assumes that costs stay as they are.
import ./costs { Checkout, Costs, Slowdown }
import ./features { Feature, Switchboard }
import ./habits { finishing, longest_browse, staying }
import ./shop { Shop, Visit }

pub const horizon = longest_browse

// What one shopper who has browsed for `age` ticks is expected to cost, `ahead` ticks from now. Of
// those who browse that long, some will still be browsing then, and some will have just finished
// and want to buy. It's rounded up, so that nobody counts for nothing.
pub spec fn load_of_one(prices: Costs, age: Int, ahead: Int) -> Int {
  if not 0 <= age < longest_browse or not 0 <= age + ahead <= longest_browse { return 0 }
  if staying[age] <= 0 { return 0 }
  pages = staying[age + ahead] * prices.page
  payments = finishing[age + ahead] * prices.payment * prices.buy_rate / 1000
  (pages + payments).ceil_div(staying[age])
}

// What everyone inside is expected to cost, `ahead` ticks from now.
pub spec fn load_of_all(shop: Shop, now: Int, prices: Costs, ahead: Int) -> Int {
  retries = if ahead == 1 { shop.paying.size * prices.payment } else { 0 }
  shop.browsing.sum(visit => load_of_one(prices, now - visit.since, ahead)) + retries
}

// However long they've browsed, a shopper counts for a page or a likely payment in the coming tick,
// and all of that payment is somewhere in the projection. This checks `load_of_one` and the odds.
pub proof fn nobody_is_free(prices: Costs, age: Int) {
  require 0 <= age < longest_browse
  require prices.page >= 0 and prices.payment >= 0 and prices.buy_rate >= 0

  claim load_of_one(prices, age, 1) >= min(prices.page, prices.payment * prices.buy_rate / 1000)
  claim range_list(1, horizon + 1).sum(ahead => load_of_one(prices, age, ahead))
    >= prices.payment * prices.buy_rate / 1000

  payments_add_up(prices, age, horizon)
}

// The projection up to `ticks` ahead has the payments of all who will have finished by then.
proof fn payments_add_up(prices: Costs, age: Int, ticks: Int) {
  require 0 <= age < longest_browse and 0 <= ticks
  require prices.page >= 0 and prices.payment >= 0 and prices.buy_rate >= 0

  spec payment = prices.payment * prices.buy_rate / 1000
  spec finished = staying[age] - staying[min(age + ticks, longest_browse)]

  claim range_list(1, ticks + 1).sum(ahead => load_of_one(prices, age, ahead)) * staying[age]
    >= finished * payment

  if ticks > 0 {
    payments_add_up(prices, age, ticks - 1)
    if age + ticks <= longest_browse {
      // Those who stop browsing in a tick are just those who finish in it.
      prove staying[age + ticks - 1] - staying[age + ticks] == finishing[age + ticks]
      prove finishing[age + ticks] * prices.payment * prices.buy_rate / 1000
        >= finishing[age + ticks] * payment
    }
  }
}

fn expected_load(prices: Costs, age: Int, ahead: Int) -> Int {
  claim if 0 <= age < longest_browse and ahead > 0 { result == load_of_one(prices, age, ahead) }

  later = age + ahead
  if later > longest_browse { return 0 }
  paying = finishing[later] * prices.payment * prices.buy_rate / 1000
  (staying[later] * prices.page + paying).ceil_div(staying[age])
}

// The projection for one shopper who comes in now.
pub fn footprint(prices: Costs) -> List<Int> {
  claim result.size == horizon
  claim every tick in 0..horizon { result[tick] == load_of_one(prices, 0, tick + 1) }

  List.filled_by(horizon, tick => expected_load(prices, 0, tick + 1))
}

// A feature's part of an average visit's load, in thousandths, when everything is running.
pub fn share_of_load(feature: Feature, slowdowns: [Slowdown], checkout: Checkout) -> Int {
  whole = costs.of_shop(Switchboard(), checkout).slowed_by(slowdowns)
  part = Costs { ..costs.of_feature(feature).slowed_by(slowdowns), buy_rate: whole.buy_rate }
  footprint(part).sum() * 1000 / footprint(whole).sum()
}

pub fn project(shop: Shop, now: Int, prices: Costs) -> List<Int> {
  claim result.size == horizon

  // Everyone inside is counted, once.
  claim every tick in 0..horizon { result[tick] == load_of_all(shop, now, prices, tick + 1) }

  var loads = List.filled(horizon, 0)
  for age, count in browsing_by_age(shop, now) {
    // Each age adds its own shoppers to those who came in after them.
    invariant every at in 0..horizon {
      loads[at] == load_of_younger(shop.browsing, now, prices, at + 1, age)
    }

    for tick in 0..horizon {
      invariant every at in 0..tick {
        loads[at] == load_of_younger(shop.browsing, now, prices, at + 1, age + 1)
      }

      proof one_more_age(shop.browsing, now, prices, tick + 1, age)
      loads[tick] += count * expected_load(prices, age, tick + 1)
    }
  }

  // Those who are stuck at payment will try again at once.
  loads[0] += shop.paying.size * prices.payment
  loads
}

// The part of the load that comes from those who have browsed for less than `age` ticks.
spec fn load_of_younger(visits: [Visit], now: Int, prices: Costs, ahead: Int, age: Int) -> Int {
  visits.sum(visit => if now - visit.since < age {
    load_of_one(prices, now - visit.since, ahead)
  } else {
    0
  })
}

proof fn one_more_age(visits: [Visit], now: Int, prices: Costs, ahead: Int, age: Int) {
  claim load_of_younger(visits, now, prices, ahead, age + 1)
    == load_of_younger(visits, now, prices, ahead, age)
      + visits.count(visit => now - visit.since == age) * load_of_one(prices, age, ahead)

  if visits.size > 0 {
    one_more_age(visits[..visits.size - 1], now, prices, ahead, age)
  }
}

fn browsing_by_age(shop: Shop, now: Int) -> List<Int> {
  claim result.size == longest_browse
  claim every age, count in result {
    count == shop.browsing.count(visit => now - visit.since == age)
  }

  var counts = List.filled(longest_browse, 0)
  for visit in shop.browsing { counts[now - visit.since] += 1 }
  counts
}

// What a projection would become if this many more came in now.
pub fn with_newcomers(loads: [Int], prices: Costs, count: Int) -> List<Int> {
  claim result.size == horizon
  claim every tick in 0..horizon {
    result[tick] == loads[tick] + count * load_of_one(prices, 0, tick + 1)
  }

  each_one = footprint(prices)
  List.filled_by(horizon, tick => loads[tick] + count * each_one[tick])
}

// The highest load of a projection, and how many ticks from now it first comes.
pub data Peak { load: Int, ahead: Int }

pub fn peak(loads: [Int]) -> Peak {
  claim every load in loads { load <= result.load }
  claim result.load == 0 or loads.get(result.ahead - 1) == result.load

  var highest = Peak { load: 0, ahead: 1 }
  for tick, load in loads {
    if load > highest.load { highest = Peak { load, ahead: tick + 1 } }
  }

  highest
}
