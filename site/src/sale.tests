import ./figures { Figures, Trouble }
import ./helpers { close_together, night_of, play, stall, stampede, troubled_diwali }

fn projected_peak(sale: Sale) -> Int { forecast.peak(sale.projection()).load }

test "the gate narrows for a wave that hasn't reached checkout yet" {
  var sale = Sale(:lanterns)
  opening_rate = sale.allowance()
  expect sale.make(:let_in(1500), :engineer)
  play(edit sale, 3)
  expect 0 < sale.allowance() < opening_rate / 2
  expect sale.history.all(sample => sample.activity.load < costs.usual.from_percent(25))
}

test "with nothing going wrong, checkout stays busy and no payment fails" {
  var sale = Sale(:lanterns)
  _ = sale.make(:use_autopilot(false), :engineer)
  play(edit sale, 66)
  expect sale.shop.failed == 0
  for sample in sale.history[24..] { expect 70 <= costs.usual.percent(sample.activity.load) <= 90 }
}

test "a slowdown shuts the gate at once, and ends after three minutes" {
  var sale = Sale(:lanterns)
  play(edit sale, 30)
  expect sale.allowance() > 0
  expect sale.make(:slow(:failover, true), :engineer)
  expect projected_peak(sale) > sale.limit_load() and sale.allowance() == 0
  play(edit sale, 17)
  expect sale.slowdowns() == [:failover]
  play(edit sale, 1)
  expect sale.slowdowns().is_empty()
}

test "a slowdown that strikes while it's already under way lasts three minutes more" {
  var sale = Sale(:gremlins)
  play(edit sale, 25)
  expect sale.make(:slow(:cache, true), :engineer)
  play(edit sale, 35)
  expect sale.history.count(sample => sample.slowdowns == [:cache]) == 5 + 18
}

test "the engineer can let people in past the limit, but the console then waits" {
  var sale = Sale(:lanterns)
  expect sale.make(:let_in(3000), :engineer)
  expect sale.line.last_ticket == 3000 and projected_peak(sale) > costs.usual.capacity
  play(edit sale, 6)
  expect sale.line.admitted == 3000
}

test "nobody gets in after closing, and a finished sale stays as it is" {
  var sale = Sale(:lanterns)
  _ = sale.make(:set_limit(50), :engineer)
  play(edit sale, closing_tick)
  admitted = sale.line.admitted
  expect not sale.line.waiting.is_empty() and not sale.make(:let_in(10), :engineer)
  play(edit sale, forecast.horizon + 3)
  expect sale.is_over() and sale.line.admitted == admitted
  finished = sale
  sale.step()
  expect not sale.make(:switch(:videos, false), :engineer) and sale == finished
}

fn opening_with(night: Night, rate: LeastRate) -> Sale {
  var sale = Sale(night)
  expect sale.make(:set_least_rate(rate), :engineer)
  sale
}

fn admissions(sale: Sale) -> List<Int> { sale.history.map(sample => sample.admitted) }

test "a sixth of the least rate, rounded up, is admitted if that's more than the console's pace" {
  (rate, admitted): (LeastRate, Int) =
    each((1, 147), (882, 147), (883, 148), (1000, 167), (6000, 1000))
  expect opening_with(:lanterns, rate).allowance() == admitted
}

test "a least rate moves a line whose pace rounds down to nobody" {
  var sale = Sale(night_of(stall))
  expect sale.make(:set_limit(50), :engineer)
  play(edit sale, 2)
  expect sale.make(:set_least_rate(1), :engineer)
  play(edit sale, 2)
  expect admissions(sale) == [0, 0, 1, 1]
}

// Each shopper's load peaks at 4,359, so 1,949 who come in together just fit under 85%.
test "a least rate admits just as many as fit under the limit" {
  var sale = opening_with(:lanterns, 6000)
  expect sale.make(:let_in(1500), :engineer) and sale.allowance() == 449
  expect sale.make(:let_in(449), :engineer) and sale.allowance() == 0
  expect projected_peak(sale) <= sale.limit_load()
}

test "a least rate admits nobody while the projection is over the limit" {
  var sale = opening_with(:lanterns, each(1, 6000))
  expect sale.make(:let_in(3000), :engineer)
  play(edit sale, 6)
  expect sale.line.admitted == 3000
}

test "a batch doesn't count toward the least rate, and a shortfall isn't made up" {
  var sale = opening_with(:lanterns, 1200)
  expect sale.make(:hold_gate(true), :engineer)
  play(edit sale, 2)
  expect sale.make(:hold_gate(false), :engineer) and sale.make(:let_in(250), :engineer)
  play(edit sale, 2)
  expect admissions(sale) == [0, 0, 200, 200]
}

test "the least rate can be changed until closing, and admits nobody after it" {
  var sale = Sale(:lanterns)
  expect sale.make(:set_limit(50), :engineer)
  play(edit sale, closing_tick - 1)
  expect sale.make(:set_least_rate(600), :engineer)
  expect not sale.make(:set_least_rate(600), :engineer)
  sale.step()
  expect not sale.make(:set_least_rate(6000), :engineer) and sale.least_rate == 600
  sale.run_until(the_end)
  expect not sale.line.waiting.is_empty() and admissions(sale)[closing_tick..].sum() == 0
}

// A plain line of tickets, each with the tick that it gives up at, to follow a sale with. It counts
// down each slowdown too, in `trouble` if it's the night's own, and otherwise in `injected`.
data Watcher {
  waiting: List<(Int, Int)> = [],
  joined: Int = 0,
  shut_ticks: Int = 0,
  least_rate: Int = 0,
  trouble: Map<Slowdown, Int> = Map(),
  injected: Map<Slowdown, Int> = Map(),
}

fn counted_down(ticks_left: Map<Slowdown, Int>) -> Map<Slowdown, Int> {
  var later = Map<Slowdown, Int>()
  for slowdown, left in ticks_left {
    if left > 1 { later[slowdown] = left - 1 }
  }

  later
}

fn Watcher.see_slowdowns(self, sale: Sale) {
  for slowdown in Slowdown.all {
    left = @trouble.get(slowdown) else @injected.get(slowdown) else 0
    expect (sale.slow_until.get(slowdown) else sale.now) == sale.now + left
    expect sale.is_trouble(slowdown) == @trouble.has(slowdown)
  }
}

fn plain_arrivals(night: Night, now: Int) -> Int {
  :own(own) = night else return night.arrivals(now)
  if now == 0 { return own.figures.at_door }
  listed = own.figures.arrivals
  (in_minute, step) = (listed[min((now - 1) / 6, listed.size - 1)], (now - 1) % 6 + 1)
  (if now == 179 { in_minute } else { in_minute * step / 6 }) - in_minute * (step - 1) / 6
}

fn Watcher.let_time_pass(edit self, night: Night, now: Int) {
  (@trouble, @injected) = (counted_down(@trouble), counted_down(@injected))
  for slowdown in Slowdown.all.filter(it => strikes(night, now, it)) {
    @trouble[slowdown] = 18
    _ = @injected.swap_remove(slowdown)
  }

  if now >= 180 { return }
  @waiting.retain(((_, gives_up_at)) => now < gives_up_at)
  for _ in 0..plain_arrivals(night, now) {
    @joined += 1
    @waiting.push((@joined, now + habits.patience(@joined)))
  }
}

// Expects that the last `count` shoppers in the shop are those who were at the front.
fn Watcher.see_admitted(edit self, sale: Sale, count: Size) {
  newcomers = sale.shop.browsing[sale.shop.browsing.size - count..]
  expect newcomers.map(visit => visit.shopper.ticket) == @waiting[..count].map(it => it.0)
  @waiting.remove_range(0, count)
}

// The line is the watcher's own, those inside are in order, and nobody who waits was passed over.
fn Watcher.see_order(self, sale: Sale) {
  in_line = sale.line.waiting.map(shopper => shopper.ticket)
  inside = sale.shop.browsing.map(visit => visit.shopper.ticket)
  expect in_line == @waiting.map(it => it.0) and inside == inside.sorted()
  if inside.last() is some(newest) { expect in_line.all(ticket => ticket > newest) }
}

fn Watcher.make(edit self, edit sale: Sale, move: Move) {
  entered = sale.shop.entered
  _ = sale.make(move, :engineer)
  asked = if move is :let_in(count) and sale.now < 180 { Int(count) } else { 0 }
  expect sale.shop.entered - entered == min(asked, @waiting.size)
  @see_admitted(sale, min(asked, @waiting.size))
  @see_order(sale)
  expect_needs_met(sale.board)

  if move is :set_least_rate(rate) and sale.now < 180 { @least_rate = rate }
  if move is :slow(slowdown, on) and not @trouble.has(slowdown) {
    if on { @injected[slowdown] = 18 } else { _ = @injected.swap_remove(slowdown) }
  }

  @see_slowdowns(sale)
}

fn Watcher.step(edit self, edit sale: Sale) {
  (shop, board, pinned) = (copy sale.shop, copy sale.board, copy sale.pinned)
  (now, prices, waiting) = (sale.now, plain_prices(sale), @waiting.size)
  was_shown_over_limit = projected_peak(sale) > sale.limit_load()
  sale.step()
  count = sale.shop.entered - shop.entered
  @see_admitted(sale, count)
  @let_time_pass(sale.night, now + 1)
  expect sale.line.joined == @joined
  @see_order(sale)
  @see_slowdowns(sale)

  inside = forecast.project(shop, now, prices)
  projected = forecast.with_newcomers(inside, prices, count)
  one_percent = if sale.night is :own(own) { own.figures.payments_a_second * 6400 } else { 100_000 }
  limit = sale.limit * one_percent
  is_over_limit = projected.any(load => load > limit)
  if is_over_limit { @shut_ticks += 1 }
  expect count == 0 or not (is_over_limit or was_shown_over_limit or sale.is_held or now >= 180)
  expect sale.history[now].prices(sale.checkout()) == prices

  // An open gate admits the greater of the two rates, unless the line or the room runs out first.
  pace = gate.pace(inside, forecast.footprint(prices), limit)
  wanted = min(max(pace, (@least_rate + 5) / 6), waiting)
  is_full = forecast.with_newcomers(inside, prices, count + 1).any(load => load > limit)
  expect count == wanted or (count < wanted and (is_full or sale.is_held or now >= 180))

  expect_needs_met(sale.board)
  for feature in pinned { expect sale.board.is_on(feature) == board.is_on(feature) }
}

fn plain_prices(sale: Sale) -> Costs {
  var page = 800, payment = 64_000, buy_rate = 633
  for feature in Feature.all.filter(it => not sale.board.is_on(it)) {
    page -= feature.page_cost
    payment -= feature.payment_cost
    buy_rate -= feature.appeal
  }

  if sale.night is :own(own) { buy_rate = buy_rate * own.figures.buyer_percent * 10 / 633 }
  if sale.slow_until.has(:bank) { payment = payment * 9 / 5 }
  if sale.slow_until.has(:cache) { page = page * 5 / 2 }
  if sale.slow_until.has(:failover) { (page, payment) = (page * 8 / 5, payment * 8 / 5) }
  Costs { page, payment, buy_rate }
}

const needs: List<(Feature, Feature)> = [
  (:photos, :reviews), (:videos, :photos), (:suggestions, :reviews), (:suggestions, :stock),
  (:bundles, :suggestions), (:delivery, :stock), (:gift_wrap, :delivery),
]

// By the list above, and by the page's own.
fn expect_needs_met(board: Switchboard) {
  expect needs.all(((feature, needed)) => board.is_on(needed) or not board.is_on(feature))
  for feature in Feature.all.filter(it => board.is_on(it)) {
    expect feature.needs().all(needed => board.is_on(needed))
  }
}

// Plays a night to its very end, or through `last_tick`, making each move at its tick and checking
// every tick and move. Returns how many ticks began over the limit.
fn watch(night: Night, moves: [(Int, Move)], last_tick: Int = the_end) -> Int {
  var sale = Sale(night), watcher = Watcher {}
  watcher.let_time_pass(night, 0)
  while not sale.is_over() and sale.now <= last_tick {
    for (tick, move) in moves {
      if tick == sale.now { watcher.make(edit sale, move) }
    }

    watcher.step(edit sale)
    expect sale.now <= 180 + 35
  }

  watcher.shut_ticks
}

test "the three rules hold through each night's own trouble" {
  expect watch(each(Night.lanterns, :shout_out, :gremlins), []) > 0
}

test "the three rules hold all night under a least rate, however high" {
  set_time_limit(120s)
  night = each(Night.lanterns, :shout_out, :gremlins, night_of(troubled_diwali), night_of(stall))
  _ = watch(night, [(0, :set_least_rate(each(1, 1000, 6000)))])
}

test "each night's trouble runs its course, though every slowdown is worked at every tick" {
  set_time_limit(120s)
  switches: List<Bool> = each([false], [true], [true, false])
  var moves = List<(Int, Move)>()
  for tick in 0..180 {
    for slowdown in Slowdown.all {
      for on in switches { moves.push((tick, :slow(slowdown, on))) }
    }
  }

  _ = watch(each(Night.lanterns, :shout_out, :gremlins, night_of(troubled_diwali)), moves)
}

test "troubles can strike before the first step, together, and back to back" {
  var sale = Sale(night_of(troubled_diwali))
  expect sale.slowdowns() == [:cache] and not sale.make(:slow(:cache, false), :engineer)
  sale.run_until(the_end)
  for tick, sample in sale.history {
    expected: List<Slowdown> = match tick {
      0..=17 => [:cache]
      60..=77 => [:bank, :failover]
      78..=95 => [:bank]
      else => []
    }

    expect sample.slowdowns == expected
  }
}

// Drawn numbers tend to be small, so they're counted from the ticks at which something happens.
type Occasion = opening | first_wave | patience_ends | trouble | late | closing

table tick_of(occasion: Occasion) -> Int {
  :opening       => 0
  :first_wave    => 15
  :patience_ends => 29
  :trouble       => 58
  :late          => 124
  :closing       => 176
}

test "the three rules hold all night, whenever the engineer acts" (
  night: Night,
  turns: List<(Occasion, u8, Move)>,
) {
  set_time_limit(120s)
  _ = watch(night, turns.map(((occasion, delay, move)) => (tick_of(occasion) + delay % 32, move)))
}

test "the three rules hold through a quick run of moves at the opening" (
  night: Night,
  turns: List<(Move, u8)>,
) {
  (moves, last_tick) = close_together(turns, 8, 7)
  _ = watch(night, moves, last_tick: last_tick)
}

test "the three rules hold when everything happens at once, and around closing time" {
  var moves: List<(Int, Move)> = [(0, :set_limit(100)), (10, :hold_gate(true))]
  for tick in [60, 178] {
    moves.push((tick, :hold_gate(false)))
    for slowdown in Slowdown.all { moves.push((tick, :slow(slowdown, true))) }
    moves.push((tick + 1, :let_in(1500)))
    moves.push((tick + 2, :let_in(1500)))
    moves.push((tick + 2, :set_limit(50)))
  }

  expect watch(each(Night.lanterns, :shout_out, :gremlins), moves) > 30
}

test "the three rules hold at the corners of what can be described" {
  set_time_limit(120s)
  troubles = Slowdown.all.flat_map(slowdown => [
    Trouble { slowdown, minute: 0 },
    Trouble { slowdown, minute: 29 },
  ])
  crowd = each(
    stampede,
    Figures { ..stampede, at_door: 1 },
    Figures { ..stampede, at_door: 0, arrivals: [3333] },
  )
  night = night_of(Figures {
    ..crowd,
    payments_a_second: each(1, 100),
    buyer_percent: each(5, 95),
    troubles,
  })

  _ = watch(night, [(0, :set_limit(50)), (30, :let_in(100_000)), (179, :let_in(100_000))])
}
