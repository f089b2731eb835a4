// One sale, from the doors opening until the last shopper has left.
import ./autopilot
import ./clock { closing_tick, ticks_a_minute }
import ./costs { Checkout, Costs, Slowdown }
import ./features { Feature, Switchboard, depends_on }
import ./forecast { horizon, load_of_all, load_of_one }
import ./gate
import ./habits
import ./line { Line, Shopper }
import ./moves { Actor, Entry, LeastRate, Limit, Move }
import ./nights { Night, strikes }
import ./shop { Activity, Shop }

pub const slowdown_ticks = costs.slowdown_minutes * ticks_a_minute

pub const the_end = Int.max_value()

// What happened in one tick that has passed.
pub data Sample { admitted: Int, board: Switchboard, slowdowns: List<Slowdown>, activity: Activity }

pub fn Sample.prices(self, checkout: Checkout) -> Costs {
  costs.of_shop(@board, checkout).slowed_by(@slowdowns)
}

pub type Sale {
  pub readonly night: Night,
  pub readonly now: Int = 0,
  pub readonly line: Line = Line(),
  pub readonly shop: Shop = Shop(),
  pub readonly board: Switchboard = Switchboard(),
  pub readonly limit: Limit = 85,
  pub readonly least_rate: LeastRate = 0,
  pub readonly is_held: Bool = false,
  // Whether the console may switch features. It leaves alone those that the engineer has pinned.
  pub readonly has_autopilot: Bool = true,
  pub readonly pinned: Set<Feature> = Set(),
  // The tick at which each slowdown that's under way will end.
  pub readonly slow_until: Map<Slowdown, Int> = Map(),
  pub readonly history: List<Sample> = [],
  pub readonly journal: List<Entry> = [],
}
  // The line is the only way into the shop.
  claim @shop.entered == @line.admitted
  claim every visit in @shop.visits.all() { visit.shopper.ticket <= @line.last_ticket }

  // Shoppers enter the shop in the order they joined.
  claim every later in 0..@shop.visits.all().size {
    every earlier in 0..later {
      @shop.visits.all()[earlier].shopper.ticket < @shop.visits.all()[later].shopper.ticket
    }
  }

  // Nobody is sent away while they're still willing to wait.
  claim every shopper in @line.everyone.all() {
    @line.waiting.has(shopper) or has_entered(@shop, shopper) or shopper.gives_up_at <= @now
  }

  // So nobody gets in ahead of someone who joined earlier and hadn't yet given up.
  claim every visit in @shop.visits.all() {
    every other in @line.everyone.all() {
      if other.ticket < visit.shopper.ticket and visit.since < other.gives_up_at {
        has_entered(@shop, other)
      }
    }
  }

  // Nothing that reads a sale finds a slowdown whose time is up.
  claim every _, until in @slow_until { @now < until }

  // Only a tick or a move admits anyone, even if another method is added.
  claim every method except [step, run_until, make, admit] { @line.admitted == old @line.admitted }

  // Only a move changes the gate's settings. So the console can't make room by raising the limit or
  // releasing the gate, and the least rate stays as it was set, however few were admitted.
  claim every method except [make] {
    @limit == old @limit and @is_held == old @is_held and @least_rate == old @least_rate
  }

  // The console never gives up a feature that the engineer keeps on.
  claim every method except [make] {
    every feature: Feature {
      if is_kept(old self, feature) { is_kept(self, feature) }
    }
  }

  // A sale keeps the night, and so the figures, that it started with.
  claim every method { identical(@night, old @night) }

  // Nothing that can be done to a sale cuts the night's trouble short. This isn't claimed of every
  // Sale, because the console takes its turn just before trouble strikes.
  claim every pub method {
    if has_full_trouble(old self) { has_full_trouble(self) }
  }

// Each of the night's troubles has slowed every tick of its three minutes that has been played, and
// if it's still under way, it's due to end when they're up.
pub spec fn has_full_trouble(sale: Sale) -> Bool { has_trouble_until(sale, sale.now) }

// The same, but a tick behind. A step moves the clock on, gives the console its turn, and only then
// starts the new tick's trouble. Until it has, only the earlier troubles can be in force.
spec fn has_earlier_trouble(sale: Sale) -> Bool { has_trouble_until(sale, sale.now - 1) }

// Counts just the troubles that strike by the tick `latest`.
spec fn has_trouble_until(sale: Sale, latest: Int) -> Bool {
  sale.history.size == sale.now and every struck: Int, slowdown: Slowdown {
    if struck <= latest and strikes(sale.night, struck, slowdown) {
      ends = struck + 3 * ticks_a_minute
      (if struck <= sale.now < ends { sale.slow_until.get(slowdown) == ends })
        and every tick in struck..min(ends, sale.now) { sale.history[tick].slowdowns.has(slowdown) }
    }
  }
}

// The feature has been on all night, and is pinned on.
pub spec fn is_kept(sale: Sale, feature: Feature) -> Bool {
  sale.pinned.has(feature)
    and sale.board.is_on(feature)
    and every sample in sale.history { sample.board.is_on(feature) }
}

spec fn has_entered(shop: Shop, shopper: Shopper) -> Bool {
  any visit in shop.visits.all() { visit.shopper == shopper }
}

pub fn Sale.new(night: Night) -> Sale {
  claim result.line.admitted == 0 and result.least_rate == 0
  claim has_full_trouble(result)
  claim identical(result.night, night)

  var sale = Sale { night }
  sale.update_line()
  sale.start_trouble()
  sale
}

pub fn Sale.checkout(self) -> Checkout { @night.checkout() }

pub fn Sale.are_doors_open(self) -> Bool { @now < closing_tick }

pub fn Sale.is_over(self) -> Bool { not @are_doors_open() and @shop.is_empty() }

pub fn Sale.can_let_in(self) -> Bool { @are_doors_open() and not @line.waiting.is_empty() }

pub fn Sale.slowdowns(self) -> List<Slowdown> { Slowdown.all.filter(it => @slow_until.has(it)) }

// Whether this slowdown is the night's own just now, so that it can't be ended or injected.
pub fn Sale.is_trouble(self, slowdown: Slowdown) -> Bool {
  any ago in 0..slowdown_ticks { strikes(@night, @now - ago, slowdown) }
}

pub fn Sale.prices(self) -> Costs {
  // Whatever is switched off, a shopper still costs something.
  claim result.page > 0 and result.payment * result.buy_rate >= 1000 and result.buy_rate > 0

  costs.of_shop(@board, @checkout()).slowed_by(@slowdowns())
}

pub fn Sale.projection(self) -> List<Int> { forecast.project(@shop, @now, @prices()) }

// What one shopper who came in now would add to each tick of the projection.
fn Sale.footprint(self) -> List<Int> {
  claim result.size == horizon
  claim every tick in 0..horizon { result[tick] == load_of_one(@prices(), 0, tick + 1) }

  forecast.footprint(@prices())
}

pub fn Sale.limit_load(self) -> Int { @checkout().from_percent(@limit) }

pub fn Sale.latest_load(self) -> Int {
  if @is_over() { 0 } else { @history.last()?.activity.load else 0 }
}

pub fn Sale.longest_wait(self) -> Int { @line.longest_wait(@now) }

// How many the console would ask for in the coming tick, if no least rate were set.
pub fn Sale.own_pace(self) -> Size { gate.pace(@projection(), @footprint(), @limit_load()) }

pub fn Sale.least_a_tick(self) -> Size { @least_rate.ceil_div(ticks_a_minute) }

// How many the console will admit in the coming tick. A least rate can outdo the console's own
// pace, but never the limit.
pub fn Sale.allowance(self) -> Size {
  claim if @is_held or not @are_doors_open() { result == 0 }
  claim if @projection().any(load => load > @limit_load()) { result == 0 }
  claim result == 0 or gate.fits(result, @projection(), @footprint(), @limit_load())

  // It's the console's own pace or a sixth of the least rate, rounded up, whichever is more. An
  // open gate admits fewer only if the line is shorter, or if no more fit under the limit.
  spec asked_for = min(@line.waiting.size, max(@own_pace(), (@least_rate + 5) / 6))
  claim result <= asked_for
  claim if not @is_held and @are_doors_open() and result < asked_for {
    not gate.fits(0, @projection(), @footprint(), @limit_load())
      or not gate.fits(result + 1, @projection(), @footprint(), @limit_load())
  }

  if @is_held or not @are_doors_open() { return 0 }
  (projected, footprint, limit) = (@projection(), @footprint(), @limit_load())
  pace = max(gate.pace(projected, footprint, limit), @least_a_tick())
  gate.room_for(min(@line.waiting.size, pace), projected, footprint, limit)
}

// Whether one more shopper would fit under the limit, whatever the console's pace.
pub fn Sale.has_room(self) -> Bool {
  claim result
    == (gate.fits(0, @projection(), @footprint(), @limit_load())
      and gate.fits(1, @projection(), @footprint(), @limit_load()))

  // Any least rate moves the line just when there's room.
  claim if @allowance() returns admitted {
    if @least_rate > 0 and @can_let_in() and not @is_held { result == (admitted > 0) }
  }

  gate.room_for(1, @projection(), @footprint(), @limit_load()) == 1
}

// Plays one tick. The claims below the type say what it leaves alone.
pub fn Sale.step(edit self) {
  // The brief's rule: nobody is admitted automatically while the projected load exceeds its limit.
  spec projected = old @projection()
  claim if projected.any(load => load > old @limit_load()) { @line.admitted == old @line.admitted }

  // The same, but said of the very shop, prices and capacity that the tick is played with, and
  // without the gate's or the projection's code.
  claim before Shop.run(shop, now, prices, capacity) {
    capacity == old @checkout().capacity
      and (shop.entered == old @shop.entered or every ahead in 1..=horizon {
        load_of_all(shop, now - 1, prices, ahead) * 100 <= old @limit * capacity
      })
  }

  claim is_allowance(old self, @line.admitted - old @line.admitted)

  // The console can't wear out anyone's patience by skipping ahead.
  claim @now == old @now + if old @is_over() { 0 } else { 1 }

  if @is_over() { return }
  admitted = @allowance()
  @admit(admitted)
  activity = @shop.run(@now + 1, @prices(), @checkout().capacity)
  @history.push(Sample { admitted, board: @board, slowdowns: @slowdowns(), activity })
  @advance_clock()
  @update_line()
  @run_autopilot()
  prove if has_full_trouble(old self) { has_earlier_trouble(self) }
  @start_trouble()
}

// A step admits just its allowance. That's nobody at a held gate, and never so many that they'd
// take the projection over the limit.
spec fn is_allowance(sale: Sale, admitted: Int) -> Bool {
  admitted == sale.allowance()
    and (if sale.is_held { admitted == 0 })
    and (admitted == 0
      or gate.fits(admitted, sale.projection(), sale.footprint(), sale.limit_load()))
}

// Plays on to this tick, or to the end of the sale if that comes first.
pub fn Sale.run_until(edit self, tick: Int) {
  claim never uses Shop.enter except [Sale.step]

  while @now < tick and not @is_over() { @step() }
}

fn Sale.admit(edit self, count: Size) {
  spec newcomers = min(count, old @line.waiting.size)

  // The projection grows by just what the gate was asked about.
  claim every prices: Costs, ahead: Int {
    load_of_all(@shop, @now, prices, ahead)
      == load_of_all(old @shop, @now, prices, ahead) + newcomers * load_of_one(prices, 0, ahead)
  }

  @shop.enter(@line.admit(count), @now)
}

fn Sale.advance_clock(edit self) {
  // No slowdown ends early.
  claim every slowdown: Slowdown, until: Int {
    if (old @slow_until).get(slowdown) == until and @now < until {
      @slow_until.get(slowdown) == until
    }
  }

  now = @now + 1
  @now = now
  @slow_until.retain((_, until) => until > now)
}

fn Sale.update_line(edit self) {
  claim @line.admitted == old @line.admitted

  if not @are_doors_open() { return }
  @line.drop_impatient(@now)
  for _ in 0..@night.arrivals(@now) { @line.join(@now, @now + habits.patience(@line.joined + 1)) }
}

// The console's turn and the night's trouble come between ticks. Neither may move the clock, or
// anyone in the line or the shop, so that what's claimed of the tick still holds after them.
spec fn keeps_clock_and_crowd(before: Sale, after: Sale) -> Bool {
  after.now == before.now
    and identical(after.line, before.line)
    and identical(after.shop, before.shop)
}

fn Sale.run_autopilot(edit self) {
  claim keeps_clock_and_crowd(old self, self)

  // The console touches no slowdown, present or past.
  claim identical(@slow_until, old @slow_until) and identical(@history, old @history)

  if @has_autopilot and autopilot.choose(self) is some(choice) {
    _ = @make(:switch(choice.feature, choice.on), :console)
  }
}

// This comes after the console's turn, so it has no more warning than of an injected slowdown.
fn Sale.start_trouble(edit self) {
  claim keeps_clock_and_crowd(old self, self)
  claim if has_earlier_trouble(old self) { has_full_trouble(self) }

  for slowdown in Slowdown.all {
    if not strikes(@night, @now, slowdown) { continue }
    @slow_until[slowdown] = @now + slowdown_ticks
    @journal.push(Entry { tick: @now, actor: :fate, move: :slow(slowdown, true) })
  }
}

// Makes a move and notes it in the journal. Returns false, and changes nothing, if it's refused.
pub fn Sale.make(edit self, move: Move, actor: Actor) -> Bool {
  claim result or identical(self, old self)
  claim @now == old @now

  // The journal has the move as it was asked for, whatever came of it, for a replay to ask again.
  claim if result {
    @journal.last() is some(entry) and (entry.tick, entry.actor, entry.move) == (@now, actor, move)
  }

  // No other move admits anyone.
  claim move is :let_in(_) or (identical(@line, old @line) and identical(@shop, old @shop))

  // A batch is the whole number asked for, if that many are waiting and the doors are open.
  claim if move is :let_in(count) and old @are_doors_open() {
    @line.admitted == old @line.admitted + min(Int(count), old @line.waiting.size)
  }

  // While the sale lasts, a switch is refused only for a dependency, and no other move switches.
  claim every other: Feature {
    @board.is_on(other)
      == if move is :switch(feature, on) and result and feature == other {
        on
      } else {
        old @board.is_on(other)
      }
  }

  claim if move is :switch(feature, on) and not result and not old @is_over() {
    any other: Feature {
      if on {
        depends_on(feature, other) and not @board.is_on(other)
      } else {
        depends_on(other, feature) and @board.is_on(other)
      }
    }
  }

  // The engineer's switch pins its feature, until they hand it back.
  claim every other: Feature {
    @pinned.has(other) == match move {
      :switch(feature, _) if result and feature == other and actor == :engineer => true
      :hand_back(feature) if result and feature == other => false
      else => old @pinned.has(other)
    }
  }

  // The gate's settings are the last that were asked for.
  claim @limit
    == if move is :set_limit(percent) and not old @is_over() { percent } else { old @limit }
  claim @is_held
    == if move is :hold_gate(is_held) and not old @is_over() { is_held } else { old @is_held }
  claim @least_rate
    == if move is :set_least_rate(rate) and old @are_doors_open() { rate } else { old @least_rate }

  if @is_over() { return false }
  admitted_before = @line.admitted
  match move {
    :hold_gate(is_held) => @is_held = is_held
    :set_limit(percent) => @limit = percent
    :set_least_rate(rate) => {
      if rate == @least_rate or not @are_doors_open() { return false }
      @least_rate = rate
    }
    :let_in(count) => {
      if not @can_let_in() { return false }
      @admit(count)
    }
    :switch(feature, on) => {
      if not @board.switch(feature, on) { return false }
      if actor == :engineer { @pinned.add(feature) }
    }
    :hand_back(feature) => if not @pinned.swap_remove(feature) { return false }
    :use_autopilot(on) => @has_autopilot = on
    :slow(slowdown, _) if @is_trouble(slowdown) => return false
    :slow(slowdown, true) => @slow_until[slowdown] = @now + slowdown_ticks
    :slow(slowdown, false) => _ = @slow_until.swap_remove(slowdown) else return false
  }

  @journal.push(Entry { tick: @now, actor, move, admitted: @line.admitted - admitted_before })
  true
}
