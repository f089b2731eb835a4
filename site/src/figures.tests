import ./helpers { diwali }

expect diwali.crowd() == 13_800

test "a minute's arrivals join by sixths, rounded down, and all are in by 20:29:50" {
  trickle = Figures { ..diwali, at_door: 0, arrivals: [10] }
  expect List.filled_by(8, tick => trickle.joined_by(tick)) == [0, 1, 3, 5, 6, 8, 10, 11]
  expect [178, 179, 180].map(tick => trickle.joined_by(tick)) == [296, 300, 300]
}

test "each minute has its own arrivals, and the last repeats" {
  expect [-1, 0, 1, 6, 7, 24, 25].map(tick => diwali.joined_by(tick))
    == [0, 3000, 3200, 4200, 4350, 6000, 6050]
}

// Whether Diwali can be read with one part of its JSON replaced.
fn is_read(part: Str, replacement: Str) -> Bool {
  saved = json.encode(diwali)
  expect saved.contains(part)
  json.try_decode<Figures>(saved.replace(part, replacement)) is not none
}

fn banks_at(minutes: [Int]) -> Text {
  minutes.map(minute => "\{\"slowdown\":\"bank\",\"minute\":{minute}}").join(",")
}

test "figures are read up to each limit, and not past it" {
  crowd = `3000,"arrivals":[1200,900,600,300]`
  edges: List<(Text, Text, Text)> = [
    (":3000", ":0", ":-1"),
    (crowd, `100000,"arrivals":[0]`, `100001,"arrivals":[0]`),
    (crowd, `99970,"arrivals":[1]`, `99971,"arrivals":[1]`),
    (crowd, `1,"arrivals":[0]`, `0,"arrivals":[0]`),
    ("1200", "20000", "20001"),
    ("1200", "0", "-1"),
    ("1200,900,600,300", "1", ""),
    ("1200,", "1,".repeat(27), "1,".repeat(28)),
    (":4,", ":1,", ":0,"),
    (":4,", ":100,", ":101,"),
    (":30,", ":5,", ":4,"),
    (":30,", ":95,", ":96,"),
    (banks_at([10]), banks_at([0]), banks_at([-1])),
    (banks_at([10]), banks_at([29]), banks_at([30])),
    (banks_at([10]), banks_at([13, 20, 10]), banks_at([12, 20, 10])),
    (banks_at([10]), banks_at([0, 3, 6, 9, 12, 15]), banks_at([0, 3, 6, 9, 12, 15, 18])),
  ]

  for (part, within, past) in edges {
    expect (past, is_read(part, within), is_read(part, past)) == (past, true, false)
  }
}
