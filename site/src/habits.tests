expect finishing.sum() == 1000
expect staying[0] == 1000 and staying[10] == 992 and staying[longest_browse] == 0

test "a real crowd keeps to the odds that the console is given" {
  tickets = List.filled_by(10_000, index => index + 1)
  for ticks, odds in finishing {
    finished = tickets.count(ticket => browse_ticks(ticket) == ticks)
    expect (finished - odds * 10).abs() <= 5
  }

  expect (tickets.count(ticket => wants_to_buy(ticket, 600)) - 6000).abs() <= 5
  expect tickets.map(patience).min() == 36 and tickets.map(patience).max() == 155
}
