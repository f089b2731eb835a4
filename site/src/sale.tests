import ./helpers { play }

fn projected_peak(sale: Sale) -> Int { forecast.peak(sale.projection()).load }

test "the gate narrows for a wave that hasn't reached checkout yet" {
  var sale = Sale(:lanterns)
  opening_rate = sale.allowance()
  expect sale.make(:let_in(1500), :engineer)
  play(edit sale, 3)
  expect 0 < sale.allowance() < opening_rate / 2
  expect sale.history.all(sample => sample.activity.load < costs.from_percent(25))
}

test "with nothing going wrong, checkout stays busy and no payment fails" {
  var sale = Sale(:lanterns)
  _ = sale.make(:use_autopilot(false), :engineer)
  play(edit sale, 66)
  expect sale.shop.failed == 0
  for sample in sale.history[24..] { expect 70 <= costs.percent(sample.activity.load) <= 90 }
}

test "a slowdown shuts the gate at once, and ends after three minutes" {
  var sale = Sale(:lanterns)
  play(edit sale, 30)
  expect sale.allowance() > 0
  expect sale.make(:slow(:failover, true), :engineer)
  expect projected_peak(sale) > sale.limit_load() and sale.allowance() == 0
  play(edit sale, 17)
  expect sale.slowdowns() == [:failover]
  play(edit sale, 1)
  expect sale.slowdowns().is_empty()
}

test "the engineer can let people in past the limit, but the console then waits" {
  var sale = Sale(:lanterns)
  expect sale.make(:let_in(3000), :engineer)
  expect sale.line.last_ticket == 3000 and projected_peak(sale) > costs.capacity
  play(edit sale, 6)
  expect sale.line.admitted == 3000
}

test "nobody gets in after closing, and a finished sale stays as it is" {
  var sale = Sale(:lanterns)
  _ = sale.make(:set_limit(50), :engineer)
  play(edit sale, closing_tick)
  admitted = sale.line.admitted
  expect not sale.line.waiting.is_empty() and not sale.make(:let_in(10), :engineer)
  play(edit sale, forecast.horizon + 3)
  expect sale.is_over() and sale.line.admitted == admitted
  finished = sale
  sale.step()
  expect not sale.make(:switch(:videos, false), :engineer) and sale == finished
}

// This looks only at who is inside and what's running, and not at what the rules say they did.
test "the three rules hold whatever the engineer does" (night: Night, turns: List<(Move, u8)>) {
  var sale = Sale(night)
  for (move, pause) in turns[..min(turns.size, 8)] {
    _ = sale.make(move, :engineer)
    for _ in 0..pause % 8 {
      (was_over_limit, entered) = (projected_peak(sale) > sale.limit_load(), sale.shop.entered)
      sale.step()
      expect not was_over_limit or sale.shop.entered == entered
    }

    inside = sale.shop.browsing.map(visit => visit.shopper.ticket)
    expect inside == inside.sorted()
    if inside.last() is some(newest) { expect sale.line.waiting.all(it => it.ticket > newest) }
    for feature in Feature.all.filter(it => sale.board.is_on(it)) {
      expect feature.needs().all(needed => sale.board.is_on(needed))
    }
  }
}
