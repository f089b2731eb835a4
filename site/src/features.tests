test "reviews stay on until all that depends on them is off" {
  var board = Switchboard()
  expect board.blockers(:reviews, false) == [:photos, :suggestions]
  expect not board.switch(:reviews, false) and board.is_on(:reviews)
  expect board.switch(:videos, false) and board.switch(:photos, false)
  expect not board.switch(:reviews, false)
  expect board.switch(:bundles, false) and board.switch(:suggestions, false)
  expect board.switch(:reviews, false) and not board.is_on(:reviews)
}

test "a feature can't come back before what it needs" {
  var board = Switchboard()
  for step in board.steps_to(:stock, false) { _ = board.switch(step, false) }
  expect board.blockers(:suggestions, true) == [:stock]
  expect not board.switch(:suggestions, true)
  expect board.steps_to(:bundles, true) == [:stock, :suggestions, :bundles]
}

test "the steps to any setting are all allowed" (wishes: List<(Feature, Bool)>) {
  var board = Switchboard()
  for (feature, on) in wishes {
    for step in board.steps_to(feature, on) { expect board.switch(step, on) }
    expect board.is_on(feature) == on
  }
}

// The chains under Reviews and Live stock have four settings each. In the nine that have both on,
// Suggestions can be on too, with or without Bundles. Coupons doubles it all.
test "a wish switches only what it has to, from every setting that can be reached" {
  var boards: List<Switchboard> = [Switchboard()], seen = Set<List<Bool>>()
  while boards.pop() is some(board) {
    setting = Feature.all.map(feature => board.is_on(feature))
    if seen.has(setting) { continue }
    seen.add(setting)
    for feature in Feature.all {
      on = not board.is_on(feature)
      var after = copy board
      for step in board.steps_to(feature, on) { expect after.switch(step, on) }
      for other in Feature.all.filter(it => it != feature and after.is_on(it) != board.is_on(it)) {
        var undone = copy after
        expect not undone.switch(other, not on)
      }

      boards.push(after)
    }
  }

  expect seen.size == (4 * 4 + 9 * 2) * 2
}
