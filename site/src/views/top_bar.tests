import test_tabs { BoundingBox, BrowserTab, css, wait }
import ../helpers { open_touch_screen, step, time_shown }

with test_tabs

const bar = ".app > header"

// Taps a place on the screen, whatever is there by now.
fn tap_spot(tab: BrowserTab, spot: BoundingBox) {
  corner = tab.bounding_box(css(bar))
  (x, y) = (spot.x + spot.width / 2.0, spot.y + spot.height / 2.0)
  tab.finger_down(css(bar), x - corner.x, y - corner.y)
  tab.finger_up()
}

test "on a phone, a second tap where Play was pauses, and loses no move" {
  tab = open_touch_screen(375, 667)
  step(tab, 6)
  tab.click("Let in 250")
  tab.click("Gift wrap")
  spot = tab.bounding_box("Play")
  tap_spot(tab, spot)
  wait(900ms)
  tap_spot(tab, spot)
  wait(2s)
  expect time_shown(tab) == "20:01:20" and tab.is_visible("Play")
  expect tab.texts(css(".log span")) == ["You switched Gift wrap off.", "You let in 250 by hand."]
}

test "on a phone, two taps where Step is take two steps, though the first pauses" {
  tab = open_touch_screen(412, 915)
  tab.tap("Play")
  wait(1900ms)
  expect time_shown(tab) == "20:00:40"
  spot = tab.bounding_box("Step ten seconds")
  tap_spot(tab, spot)
  wait(500ms)
  tap_spot(tab, spot)
  wait(2s)
  expect time_shown(tab) == "20:01:00" and tab.is_visible("Play")
  expect tab.count(css(".headline")) == 0
}
