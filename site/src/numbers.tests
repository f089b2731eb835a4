test "a number is whole, and its commas mark thousands" {
  expect ["0", "1200", "1,200", "100,000"].filter_map(it => read_whole_number(it))
    == [0, 1200, 1200, 100_000]
  for text in ["", "10,20", "1200,900", "0,500", ",100", "1,", "2.5", "-1", "+1", "1e3", "1 000"] {
    expect (text, read_whole_number(text)) == (text, none)
  }

  expect read_whole_number("9".repeat(30)) is none
}
