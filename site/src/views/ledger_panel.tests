import test_tabs { css }
import ../helpers { open_console, step }

with test_tabs

// For the first 80 seconds all 1,000 are browsing, and videos would cost 130,000 a tick. A visit
// without them costs about 52,200, so eight ticks make room for 19.
test "the table shows what a feature saved, and keeps it once the feature is back" {
  tab = open_console()
  expect tab.is_visible("No feature has been off.")
  tab.click("Hold the gate")
  tab.click("Let in 1,000")
  tab.click("Review videos")
  step(tab, 8)
  expected: List<Text> = ["Review videos", "1m 20s", "1.3%", "19 visits", "0"]
  expect tab.texts(css(".savings tbody :is(td, th)")) == expected
  tab.click("Review videos")
  step(tab, 5)
  expect tab.texts(css(".savings tbody :is(td, th)")) == expected
}

test "coupons put off 70 of 1,000 shoppers, as the estimate says" {
  tab = open_console()
  tab.click("Hold the gate")
  tab.click("Let in 1,000")
  tab.click("Coupons")
  tab.click("Skip to the end")
  expect tab.texts(css(".savings tbody :is(td, th)"))[4] == "70"
  orders = tab.texts(css("[data-figure=Orders] .value"))[0].to_int() else 0
  expect (orders - (633 - 70)).abs() <= 2
}

// Videos would cost 7,000 * 130 * 2.5 = 2,275,000 a tick, and a visit without them about 70,500.
test "a large saving is shown in full" {
  tab = open_console()
  tab.click("Inject Cold cache")
  tab.click("Review videos")
  tab.click("Let in Everyone")
  step(tab, 1)
  expect tab.texts(css(".savings tbody :is(td, th)"))
    == ["Review videos", "10s", "22.7%", "32 visits", "0"]
}
