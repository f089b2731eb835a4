// What shoppers cost the checkout's servers, which also serve the shop's pages.
import ./features { Feature, Switchboard }

// `capacity` is the work that checkout can do in one tick. Every load and cost is in its units.
// `buyers` is how many shoppers in a thousand come to it when every feature is on.
pub data Checkout { capacity: Int, buyers: Int }

// The checkout of the three made-up nights.
pub const usual = Checkout { capacity: 10_000_000, buyers: 633 }

// What a payment costs when every feature is on.
pub const full_payment_cost = bare_payment_cost + Feature.all.sum(feature => feature.payment_cost)

const bare_page_cost = 250
const bare_payment_cost = 42_000
const bare_buy_rate = 400

pub const slowdown_minutes = 3

// Each slowdown scales the cost of pages and of payments by a percentage.
pub table Slowdown | label: Str          | effect: Str                    | page_percent: Int | payment_percent: Int {
  bank             | "Slow bank"         | "Payments cost 80% more"       | 100               | 180
  cache            | "Cold cache"        | "Pages cost 2.5 times as much" | 250               | 100
  failover         | "Database failover" | "Everything costs 60% more"    | 160               | 160
}

// `page` is the cost of one shopper browsing for one tick, `payment` that of one try at paying, and
// `buy_rate` is how many shoppers in a thousand go on to pay.
pub data Costs { page: Int, payment: Int, buy_rate: Int }

pub fn Costs.slowed_by(self, slowdowns: [Slowdown]) -> Costs {
  // A slowdown never makes anything cheaper.
  claim if @page >= 0 and @payment >= 0 { result.page >= @page and result.payment >= @payment }
  claim result.buy_rate == @buy_rate

  var page = @page, payment = @payment
  for slowdown in slowdowns {
    page = page * slowdown.page_percent / 100
    payment = payment * slowdown.payment_percent / 100
  }

  Costs { page, payment, buy_rate: @buy_rate }
}

pub fn Costs.load(self, browsing: Int, paying: Int) -> Int { browsing * @page + paying * @payment }

// What one feature adds.
pub fn of_feature(feature: Feature) -> Costs {
  Costs { page: feature.page_cost, payment: feature.payment_cost, buy_rate: feature.appeal }
}

// Scales a number of the usual checkout's buyers to this one's.
fn Checkout.scale_buyers(self, buyers: Int) -> Int { buyers * @buyers / usual.buyers }

pub fn of_shop(board: Switchboard, checkout: Checkout) -> Costs {
  running = Feature.all.filter(feature => board.is_on(feature))
  Costs {
    page: bare_page_cost + running.sum(feature => feature.page_cost),
    payment: bare_payment_cost + running.sum(feature => feature.payment_cost),
    buy_rate: checkout.scale_buyers(bare_buy_rate + running.sum(feature => feature.appeal)),
  }
}

// How many more shoppers in a thousand would buy if this feature, which is off, were running.
pub fn buyers_put_off(feature: Feature, board: Switchboard, checkout: Checkout) -> Int {
  without = of_shop(board, usual).buy_rate
  checkout.scale_buyers(without + feature.appeal) - checkout.scale_buyers(without)
}

// The orders that a feature wins, in thousandths of them all, when everything is running.
pub fn share_of_sales(feature: Feature) -> Int { feature.appeal * 1000 / usual.buyers }

// A load as a percentage of capacity. It's rounded up, so a load that's over a limit never reads as
// being at it.
pub fn Checkout.percent(self, load: Int) -> Int { load.ceil_div(@capacity / 100) }

pub fn Checkout.from_percent(self, percentage: Int) -> Int { percentage * (@capacity / 100) }

expect of_shop(Switchboard(), usual) == Costs { page: 800, payment: 64_000, buy_rate: 633 }

expect usual.percent(usual.from_percent(85)) == 85
  and usual.percent(usual.from_percent(85) + 1) == 86

test "slowdowns multiply, and a feature that's off costs nothing" {
  var board = Switchboard()
  _ = board.switch(:coupons, false)
  _ = board.switch(:videos, false)
  slowed = of_shop(board, usual).slowed_by([:bank, :failover])
  expect slowed == Costs { page: 1072, payment: 175_680, buy_rate: 559 }
}

// Without coupons, 563 of the usual 633 buy, and 563 * 300 / 633 is 266.8.
test "a night's buyers are scaled, and rounded down" {
  var board = Switchboard()
  checkout = Checkout { ..usual, buyers: 300 }
  expect of_shop(board, checkout).buy_rate == 300
  _ = board.switch(:coupons, false)
  expect of_shop(board, checkout) == Costs { page: 800, payment: 61_000, buy_rate: 266 }
  expect buyers_put_off(:coupons, board, checkout) == 34
}
