test "reviews stay on until all that depends on them is off" {
  var board = Switchboard()
  expect board.blockers(:reviews, false) == [:photos, :suggestions]
  expect not board.switch(:reviews, false) and board.is_on(:reviews)
  expect board.switch(:videos, false) and board.switch(:photos, false)
  expect not board.switch(:reviews, false)
  expect board.switch(:bundles, false) and board.switch(:suggestions, false)
  expect board.switch(:reviews, false) and not board.is_on(:reviews)
}

test "a feature can't come back before what it needs" {
  var board = Switchboard()
  for step in board.steps_to(:stock, false) { _ = board.switch(step, false) }
  expect board.blockers(:suggestions, true) == [:stock]
  expect not board.switch(:suggestions, true)
  expect board.steps_to(:bundles, true) == [:stock, :suggestions, :bundles]
}

test "the steps to any setting are all allowed" (wishes: List<(Feature, Bool)>) {
  var board = Switchboard()
  for (feature, on) in wishes {
    for step in board.steps_to(feature, on) { expect board.switch(step, on) }
    expect board.is_on(feature) == on
  }
}
