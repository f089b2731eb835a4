import ./line { Line }

expect finishing.sum() == 1000
expect staying[0] == 1000 and staying[10] == 992 and staying[longest_browse] == 0

test "a real crowd keeps to the odds that the console is given" {
  var line = Line()
  for _ in 0..10_000 { line.join(0) }
  for ticks, odds in finishing {
    finished = line.waiting.count(shopper => browse_ticks(shopper) == ticks)
    expect (finished - odds * 10).abs() <= 5
  }

  expect (line.waiting.count(shopper => wants_to_buy(shopper, 600)) - 6000).abs() <= 5
  expect line.waiting.map(patience).min() == 36 and line.waiting.map(patience).max() == 155
}
