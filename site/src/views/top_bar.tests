import test_tabs { BoundingBox, BrowserTab, css, wait }
import ../helpers {
  diwali, log_lines, open_console, open_touch_screen, step, store_nights, time_shown,
}

with test_tabs

const bar = ".app > header"

// Taps a place on the screen, whatever is there by now.
fn tap_spot(tab: BrowserTab, spot: BoundingBox) {
  corner = tab.bounding_box(css(bar))
  (x, y) = (spot.x + spot.width / 2.0, spot.y + spot.height / 2.0)
  tab.finger_down(css(bar), x - corner.x, y - corner.y)
  tab.finger_up()
}

test "on a phone, a second tap where Play was pauses, and loses no move" {
  tab = open_touch_screen(375, 667)
  step(tab, 6)
  tab.click("Let in 250")
  tab.click("Gift wrap")
  spot = tab.bounding_box("Play")
  tap_spot(tab, spot)
  wait(900ms)
  tap_spot(tab, spot)
  wait(2s)
  expect time_shown(tab) == "20:01:20" and tab.is_visible("Play")
  expect log_lines(tab) == ["You switched Gift wrap off.", "You let in 250 by hand."]
}

test "on a phone, two taps where Step is take two steps, though the first pauses" {
  tab = open_touch_screen(412, 915)
  tab.tap("Play")
  wait(1900ms)
  expect time_shown(tab) == "20:00:40"
  spot = tab.bounding_box("Step ten seconds")
  tap_spot(tab, spot)
  wait(500ms)
  tap_spot(tab, spot)
  wait(2s)
  expect time_shown(tab) == "20:01:00" and tab.is_visible("Play")
  expect tab.count(css(".headline")) == 0
}

fn open_device(has_touch: Bool) -> BrowserTab {
  if has_touch { open_touch_screen(1280, 800) } else { open_console() }
}

fn buttons(tab: BrowserTab) -> List<BoundingBox> { tab.bounding_boxes(css("{bar} button")) }

// Looks at the page before opening, playing, paused and over.
fn in_each_state(tab: BrowserTab, look: fn(Str)) {
  look("unopened")
  tab.fire_event("60×", "click")
  for (key, state) in [("p", "playing"), ("p", "paused")] {
    tab.press(key)
    wait(600ms)
    expect tab.is_visible("Pause") == (state == "playing")
    look(state)
  }

  tab.fire_event("Skip to the end", "click")
  wait(1s)
  expect tab.is_visible("Rehearse again")
  look("over")
}

// These have the narrowest width of each layout, which is 320, 832 or 1,152, and some real screens.
const widths = List.filled_by(32, index => 320 + 32 * index) + [375, 412, 844, 1180]

test "at any one width, the bar fits, and each button keeps its place and size as the sale goes on" {
  set_time_limit(240s)
  tab = open_device(each(true, false))
  name = "W".repeat(30)
  store_nights(tab, [(name, diwali)])
  tab.click(name)
  var first_seen = Map<Int, List<BoundingBox>>()
  in_each_state(
    tab,
    state => for width in widths {
      tab.resize(width, 800)
      expect_bar_fits(tab, width, state)
      boxes = buttons(tab)
      expect (state, width, boxes) == (state, width, first_seen.get_or_insert(width, boxes))
    },
  )
}

// The title scrolls away, and the page's height changes with the sale.
test "the buttons keep their places on a page that's scrolled, too" {
  set_time_limit(120s)
  (width, height) = each((375, 667), (844, 390), (1024, 1366), (1100, 1600))
  tab = open_touch_screen(width, height)
  tab.scroll_by(css(".figures"), 0.0, 300.0)
  boxes = buttons(tab)
  expect boxes[0].y < 0.0
  in_each_state(tab, state => expect (state, buttons(tab)) == (state, boxes))
}

fn expect_bar_fits(tab: BrowserTab, width: Int, state: Str) {
  outside = buttons(tab).filter(box => box.x < 0.0 or box.x + box.width > F64(width))
  expect (state, width, outside) == (state, width, [])
  overflows = tab.overflows_horizontally(css("html, {bar}, {bar} > *"))
  expect (state, width, overflows) == (state, width, false)
}

test "every button is on the screen of a small phone, a phone held sideways and a tablet" {
  set_time_limit(120s)
  (width, height) = each((320, 640), (844, 390), (1180, 820))
  tab = open_touch_screen(width, height)
  in_each_state(tab, state => {
    expect_bar_fits(tab, width, state)
    expect buttons(tab).all(box => 0.0 <= box.y <= F64(height) - box.height)
  })
}
