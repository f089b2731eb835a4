import test_tabs { BoundingBox, BrowserTab, css }
import ../helpers {
  limit_field, log_lines, open_console, open_touch_screen, step, verdict_shown, waiting,
}

with test_tabs

fn limit_shown(tab: BrowserTab) -> (Text, Text) {
  (tab.texts(css("label.limit strong"))[0], tab.value(limit_field))
}

test "the keys take the limit to each end and no further, and a run of them is logged once" {
  tab = open_console()
  tab.press_in(limit_field, "home")
  expect limit_shown(tab) == ("50%", "50")
  for label in ["Hold the gate", "Release the gate"] { tab.click(label) }
  for key in ["end", "right", "left"] { tab.press_in(limit_field, key) }
  expect limit_shown(tab) == ("99%", "99")
  expect verdict_shown(tab)[0] == "Ready to admit 1,026 a minute"
  expected: List<Text> = [
    "You set the limit to 50%.",
    "You held the gate.",
    "You released the gate.",
    "You set the limit to 99%.",
  ]

  expect log_lines(tab).reversed() == expected
  tab.reload()
  expect log_lines(tab).reversed() == expected
}

// Half of capacity carries 91 visits of 54,800 a tick, and 95% of that is 86.
test "a limit that's set before opening carries over to another night" {
  tab = open_console()
  tab.type(limit_field, "50")
  tab.click("Gremlins")
  expect verdict_shown(tab)[0] == "Ready to admit 516 a minute"
  expect waiting(tab) == "4,000"
}

test "going back a minute puts the limit's slider back" {
  tab = open_console()
  tab.type(limit_field, "60")
  step(tab, 1)
  tab.type(limit_field, "95")
  tab.click("Go back a minute")
  expect tab.value(limit_field) == "60"
}

// A phone that's scrolled to show the slider. The handle is 70% of the way along.
fn open_at_slider() -> (BrowserTab, BoundingBox) {
  tab = open_touch_screen(390, 844)
  tab.scroll_by(css(".figures"), 0.0, tab.bounding_box(limit_field).y - 500.0)
  (tab, tab.bounding_box(limit_field))
}

test "a tap, a small nudge, the mouse and the keys set the limit" {
  (tab, slider) = open_at_slider()
  tab.tap(limit_field)
  expect limit_shown(tab) == ("75%", "75")
  tab.finger_down(limit_field, slider.width / 2.0, 10.0)
  tab.finger_move(limit_field, slider.width / 2.0 + 19.0, 10.0)
  tab.finger_up()
  expect limit_shown(tab) == ("78%", "78")
  tab.point_at(limit_field, 2.0, 10.0)
  tab.pointer_down()
  expect limit_shown(tab) == ("50%", "50")
  tab.point_at(limit_field, slider.width + 10.0, 60.0)
  expect limit_shown(tab) == ("100%", "100")
  tab.pointer_up()
  tab.press_in(limit_field, "left")
  expect limit_shown(tab) == ("99%", "99") and log_lines(tab) == ["You set the limit to 99%."]
}

test "a swipe up from the limit's slider only scrolls, and dragging its handle sets it" {
  (tab, slider) = open_at_slider()
  tab.finger_down(limit_field, 50.0, 10.0)
  tab.finger_move(limit_field, 50.0, -150.0)
  tab.finger_up()
  expect tab.bounding_box(limit_field).y < slider.y - 100.0
  expect limit_shown(tab) == ("85%", "85") and log_lines(tab).is_empty()
  tab.reload()
  expect limit_shown(tab) == ("85%", "85") and log_lines(tab).is_empty()

  tab.finger_down(limit_field, slider.width * 0.7, 10.0)
  tab.finger_move(limit_field, 0.0, 10.0)
  expect limit_shown(tab) == ("50%", "50")
  tab.finger_up()
  expect limit_shown(tab) == ("50%", "50") and log_lines(tab) == ["You set the limit to 50%."]
}
