fn tickets(shoppers: [Shopper]) -> List<Int> { shoppers.map(shopper => shopper.ticket) }

test "shoppers get in by the order they joined, skipping only those who left" {
  var line = Line()
  for (now, gives_up_at) in [(0, 9), (0, 4), (1, 3), (1, 9), (2, 9)] { line.join(now, gives_up_at) }
  expect tickets(line.admit(1)) == [1]
  line.drop_impatient(3)
  line.join(3, 9)
  expect line.longest_wait(7) == 7
  expect tickets(line.admit(2)) == [2, 4]
  expect line.longest_wait(7) == 5
  expect tickets(line.admit(99)) == [5, 6]
  expect (line.joined, line.admitted, line.gave_up, line.last_ticket) == (6, 5, 1, 6)
}

test "an empty line admits nobody and has no wait" {
  var line = Line()
  expect line.admit(5).is_empty() and line.longest_wait(9) == 0
}
