// The shop behind the gate, where shoppers browse and then pay.
import ./costs { Costs }
import ./habits
import ./line { Shopper }
import ./past { Past }

// A payment is tried once a tick. If it hasn't got through after this many tries, the order is
// lost.
pub const payment_tries = 2

// A shopper's spell of browsing or of paying: the tick it began at, and the one it must end at.
pub data Visit { shopper: Shopper, since: Int, until: Int }

// What happened in one tick. `paying` counts those who were already stuck there too.
pub data Activity {
  browsing: Int,
  finished_browsing: Int,
  paying: Int,
  load: Int,
  orders: Int,
  failed: Int,
}

pub type Shop {
  pub readonly browsing: List<Visit> = [],
  pub readonly paying: List<Visit> = [],
  pub readonly entered: Int = 0,
  pub readonly just_looked: Int = 0,
  pub readonly orders: Int = 0,
  pub readonly failed: Int = 0,
  // Every visit that has begun, in that order.
  pub readonly visits: Past<Visit> = Past(),
}
  claim @visits.all().size == @entered
  // Everyone who came in is still inside, or has left in exactly one way.
  claim @entered == @browsing.size + @paying.size + @just_looked + @orders + @failed

pub fn Shop.new() -> Shop { Shop {} }

pub fn Shop.is_empty(self) -> Bool { @browsing.is_empty() and @paying.is_empty() }

pub fn Shop.enter(edit self, shoppers: [Shopper], now: Int) {
  claim @entered == old @entered + shoppers.size
  claim @paying == old @paying

  // They start browsing now, in the order given, behind those who were already there.
  claim @browsing.size == old @browsing.size + shoppers.size
  claim @browsing[..old @browsing.size] == old @browsing
  claim every place, visit in @browsing[old @browsing.size..] {
    visit.shopper == shoppers[place] and visit.since == now
  }

  claim @visits.all() == old @visits.all() + @browsing[old @browsing.size..]

  visits = shoppers.map(shopper => Visit {
    shopper,
    since: now,
    until: now + habits.browse_ticks(shopper.ticket),
  })

  @visits.add(visits)
  @browsing.append(visits)
  @entered += shoppers.size
}

// Runs the tick that ends at `now`.
pub fn Shop.run(edit self, now: Int, prices: Costs, capacity: Int) -> Activity {
  claim @entered == old @entered and @visits.all() == old @visits.all()
  claim @orders == old @orders + result.orders and @failed == old @failed + result.failed

  finished_browsing = @finish_browsing(now, prices.buy_rate)
  (browsing, paying) = (@browsing.size, @paying.size)
  load = prices.load(browsing, paying)
  orders = @take_payments(paying * useful_work(load, capacity) / max(load, 1))
  failed = @time_out_payments(now)
  Activity { browsing, finished_browsing, paying, load, orders, failed }
}

// Overloaded servers waste effort on retries, so the more they're asked for the less they do.
fn useful_work(load: Int, capacity: Int) -> Int {
  if load <= capacity { load } else { max(capacity - (load - capacity) / 3, capacity * 3 / 10) }
}

// Returns how many shoppers finished.
fn Shop.finish_browsing(edit self, now: Int, buy_rate: Int) -> Int {
  var still_browsing = List<Visit>()
  for index, visit in @browsing {
    invariant still_browsing.size + @paying.size + @just_looked
      == index + old @paying.size + old @just_looked

    if now < visit.until {
      still_browsing.push(visit)
    } else if habits.wants_to_buy(visit.shopper.ticket, buy_rate) {
      @paying.push(Visit { ..visit, since: now, until: now + payment_tries - 1 })
    } else {
      @just_looked += 1
    }
  }

  finished = @browsing.size - still_browsing.size
  @browsing = still_browsing
  finished
}

fn Shop.take_payments(edit self, count: Int) -> Int {
  @paying.remove_range(0, count)
  @orders += count
  count
}

fn Shop.time_out_payments(edit self, now: Int) -> Int {
  before = @paying.size
  @paying.retain(visit => now < visit.until)
  @failed += before - @paying.size
  before - @paying.size
}
