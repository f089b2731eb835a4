// What shoppers cost the checkout's servers, which also serve the shop's pages.
import ./features { Feature, Switchboard }

// The work that checkout can do in one tick. Every load and cost is in these units.
pub const capacity = 10_000_000

const bare_page_cost = 250
const bare_payment_cost = 42_000
const bare_buy_rate = 400

pub const slowdown_minutes = 3

// Each slowdown scales the cost of pages and of payments by a percentage.
pub table Slowdown | label: Str          | effect: Str                    | page_percent: Int | payment_percent: Int {
  bank             | "Slow bank"         | "Payments cost 80% more"       | 100               | 180
  cache            | "Cold cache"        | "Pages cost 2.5 times as much" | 250               | 100
  failover         | "Database failover" | "Everything costs 60% more"    | 160               | 160
}

// `page` is the cost of one shopper browsing for one tick, `payment` that of one try at paying, and
// `buy_rate` is how many shoppers in a thousand go on to pay.
pub data Costs { page: Int, payment: Int, buy_rate: Int }

pub fn Costs.slowed_by(self, slowdowns: [Slowdown]) -> Costs {
  // A slowdown never makes anything cheaper.
  claim if @page >= 0 and @payment >= 0 { result.page >= @page and result.payment >= @payment }
  claim result.buy_rate == @buy_rate

  var page = @page, payment = @payment
  for slowdown in slowdowns {
    page = page * slowdown.page_percent / 100
    payment = payment * slowdown.payment_percent / 100
  }

  Costs { page, payment, buy_rate: @buy_rate }
}

pub fn Costs.load(self, browsing: Int, paying: Int) -> Int { browsing * @page + paying * @payment }

// What one feature adds.
pub fn of_feature(feature: Feature) -> Costs {
  Costs { page: feature.page_cost, payment: feature.payment_cost, buy_rate: feature.appeal }
}

pub fn of_shop(board: Switchboard) -> Costs {
  running = Feature.all.filter(feature => board.is_on(feature))
  Costs {
    page: bare_page_cost + running.sum(feature => feature.page_cost),
    payment: bare_payment_cost + running.sum(feature => feature.payment_cost),
    buy_rate: bare_buy_rate + running.sum(feature => feature.appeal),
  }
}

// The orders that a feature wins, in thousandths of them all, when everything is running.
pub fn share_of_sales(feature: Feature) -> Int {
  feature.appeal * 1000 / of_shop(Switchboard()).buy_rate
}

// A load as a percentage of capacity. It's rounded up, so a load that's over a limit never reads as
// being at it.
pub fn percent(load: Int) -> Int { load.ceil_div(capacity / 100) }

pub fn from_percent(percentage: Int) -> Int { percentage * (capacity / 100) }

expect of_shop(Switchboard()) == Costs { page: 800, payment: 64_000, buy_rate: 633 }
expect percent(from_percent(85)) == 85 and percent(from_percent(85) + 1) == 86

test "slowdowns multiply, and a feature that's off costs nothing" {
  var board = Switchboard()
  _ = board.switch(:coupons, false)
  _ = board.switch(:videos, false)
  slowed = of_shop(board).slowed_by([:bank, :failover])
  expect slowed == Costs { page: 1072, payment: 175_680, buy_rate: 559 }
}
