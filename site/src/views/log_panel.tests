import test_tabs { css }
import ../helpers { figure, limit_field, log_lines, open_console, open_with_saved, step }

with test_tabs

test "the log says who did what, and leaves out what was refused" {
  tab = open_console()
  tab.click("Gremlins")
  tab.type(limit_field, "70")
  tab.type(limit_field, "85")
  tab.click("Reviews")
  step(tab, 2)
  tab.click("Coupons")
  tab.click("Coupons")
  step(tab, 29)
  expect tab.texts(css(".log time")) == ["20:05:10", "20:05:00", "20:00:20", "20:00:20", "20:00:00"]
  expect log_lines(tab) == [
    "Console switched Review videos off.",
    "Trouble: Cold cache.",
    "You switched Coupons on.",
    "You switched Coupons off.",
    "You set the limit to 85%.",
  ]
}

test "the log counts those who were really let in" {
  tab = open_console()
  tab.click("Let in 250")
  tab.click("Let in Everyone")
  expected: List<Text> = ["You let in 6,750 by hand.", "You let in 250 by hand."]
  expect log_lines(tab) == expected
  tab.reload()
  expect log_lines(tab) == expected
}

// An older page saved the number that came in, and not the size of the batch.
test "a batch that an older page saved opens with the same number" {
  tab = open_with_saved(
    `{"night":"lanterns","moves":[{"tick":0,"actor":"engineer","move":{"let_in":7000}}],"now":1}`
  )
  expect log_lines(tab) == ["Console switched Gift wrap off.", "You let in 7,000 by hand."]
  expect figure(tab, "Browsing")[0] == "7,000"
}

test "every kind of move has its own line, and only a slider's steps in one tick are merged" {
  tab = open_console()
  tab.click("Hold the gate")
  tab.type(limit_field, "70")
  step(tab, 1)
  tab.type(limit_field, "60")
  for label in [
    "Release the gate", "Inject Slow bank", "End Slow bank", "The console may switch them",
    "The console may switch them", "Coupons", "Hand Coupons back to the console",
  ] {
    tab.click(label)
  }

  expect log_lines(tab).reversed() == [
    "You held the gate.",
    "You set the limit to 70%.",
    "You set the limit to 60%.",
    "You released the gate.",
    "You injected: Slow bank.",
    "You ended: Slow bank.",
    "You stopped the console switching features.",
    "You let the console switch features.",
    "You switched Coupons off.",
    "You handed Coupons back to the console.",
  ]
}
