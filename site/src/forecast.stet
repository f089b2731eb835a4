// Projects checkout's load from everyone who is already inside. A projection has a load for each
// coming tick, until the slowest shopper must have left, and assumes that costs stay as they are.
import ./costs { Costs, Slowdown }
import ./features { Feature, Switchboard }
import ./habits { finishing, longest_browse, staying }
import ./shop { Shop }

pub const horizon = longest_browse

// The load to expect, `ahead` ticks from now, from one shopper who has browsed for `age` ticks.
fn expected_load(prices: Costs, age: Int, ahead: Int) -> Int {
  later = age + ahead
  if later > longest_browse { return 0 }
  paying = finishing[later] * prices.payment * prices.buy_rate / 1000
  (staying[later] * prices.page + paying).ceil_div(staying[age])
}

// The projection for one shopper who comes in now.
pub fn footprint(prices: Costs) -> List<Int> {
  claim result.size == horizon

  List.filled_by(horizon, tick => expected_load(prices, 0, tick + 1))
}

// A feature's part of an average visit's load, in thousandths, when everything is running.
pub fn share_of_load(feature: Feature, slowdowns: [Slowdown]) -> Int {
  whole = costs.of_shop(Switchboard()).slowed_by(slowdowns)
  part = Costs { ..costs.of_feature(feature).slowed_by(slowdowns), buy_rate: whole.buy_rate }
  footprint(part).sum() * 1000 / footprint(whole).sum()
}

pub fn project(shop: Shop, now: Int, prices: Costs) -> List<Int> {
  claim result.size == horizon

  var loads = List.filled(horizon, 0)
  for age, count in browsing_by_age(shop, now) {
    for tick in 0..horizon { loads[tick] += count * expected_load(prices, age, tick + 1) }
  }

  // Those who are stuck at payment will try again at once.
  loads[0] += shop.paying.size * prices.payment
  loads
}

fn browsing_by_age(shop: Shop, now: Int) -> List<Int> {
  var counts = List.filled(longest_browse, 0)
  for visit in shop.browsing { counts[now - visit.since] += 1 }
  counts
}

// What a projection would become if this many more came in now.
pub fn with_newcomers(loads: [Int], prices: Costs, count: Int) -> List<Int> {
  each_one = footprint(prices)
  List.filled_by(horizon, tick => loads[tick] + count * each_one[tick])
}

// The highest load of a projection, and how many ticks from now it first comes.
pub data Peak { load: Int, ahead: Int }

pub fn peak(loads: [Int]) -> Peak {
  claim every load in loads { load <= result.load }
  claim result.load == 0 or loads.get(result.ahead - 1) == result.load

  var highest = Peak { load: 0, ahead: 1 }
  for tick, load in loads {
    if load > highest.load { highest = Peak { load, ahead: tick + 1 } }
  }

  highest
}
