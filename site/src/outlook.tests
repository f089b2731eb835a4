import ./helpers { night_of, stall }
import ./moves { Move }
import ./nights { Night }

fn outlook_after(night: Night, moves: [Move]) -> Outlook {
  var sale = Sale(night)
  for move in moves { expect sale.make(move, :engineer) }
  Outlook(sale)
}

// On Lantern Night the console's own pace is 147 a tick, and 1,949 who come in together just fit.
test "each verdict is given for its own reason, with the rate that results" {
  cases: List<(List<Move>, Verdict, Int)> = [
    ([], :own_pace, 882),
    ([:set_least_rate(882)], :own_pace, 882),
    ([:set_least_rate(883)], :at_least_rate, 888),
    ([:set_least_rate(6000), :let_in(1000)], :below_least_rate, 5694),
    ([:let_in(1948)], :no_steady_pace, 0),
    ([:let_in(1949)], :at_limit, 0),
    ([:let_in(1950)], :over_limit, 0),
    ([:hold_gate(true)], :held, 0),
  ]

  for (moves, expected, rate) in cases {
    outlook = outlook_after(:lanterns, moves)
    expect (moves, outlook.verdict, outlook.rate_a_minute()) == (moves, expected, rate)
    expect outlook.is_over_limit == (expected == :over_limit)
  }
}

test "there's room for everyone when the whole line is admitted, even an empty one" {
  expect outlook_after(night_of(stall), [:set_limit(100), :set_least_rate(6000)])
    is Outlook { verdict: :room_for_everyone, allowance: 20, .. }
  expect outlook_after(night_of(stall), [:let_in(20)])
    is Outlook { verdict: :room_for_everyone, allowance: 0, .. }
}

test "being over the limit outranks an empty line, holding outranks that, and closing outranks all" {
  var sale = Sale(:lanterns)
  expect sale.make(:let_in(7000), :engineer) and Outlook(sale).verdict == :over_limit
  expect sale.make(:hold_gate(true), :engineer)
  expect Outlook(sale) is Outlook { verdict: :held, is_over_limit: true, .. }
  sale.run_until(clock.closing_tick)
  expect Outlook(sale).verdict == :closed
}
