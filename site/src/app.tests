import test_tabs { BoundingBox, BrowserTab, css, open_tab, wait }
import ./commands
import ./helpers {
  figure, log_lines, open_console, open_touch_screen, play, step, time_shown, waiting,
}
import ./sale { Sale }

with test_tabs

test "the clock runs at the chosen speed, and stands still while paused" {
  tab = open_console()
  wait(5s)
  expect time_shown(tab) == "20:00:00"
  tab.click("Open the doors")

  // The first tick is played at once, and then there are two a second.
  wait(2900ms)
  expect time_shown(tab) == "20:01:00" and not tab.is_visible("Open the doors")
  tab.click("60×")
  wait(2s)
  tab.click("Pause")
  wait(5s)
  expect time_shown(tab) == "20:03:00"
  expect tab.is_visible("Lantern Night · closes in 27m")
  expect tab.texts(css(".segmented [aria-pressed=true]")) == ["60×"]
  expect ["value", "max"].map(name => tab.attribute(css("progress"), name) else "") == ["18", "180"]
}

// With every feature on, a visit costs about 55,000 of the 8,500,000 that the limit allows in a
// tick. Less 5%, that's 147 shoppers. Meanwhile 278, 277 and 275 join the line.
test "the figures follow the first half minute" {
  tab = open_console()
  expect figure(tab, "Waiting") == ["7,000", "Longest wait 0s · 0 gave up"]
  step(tab, 3)
  expect figure(tab, "Waiting") == ["7,389", "Longest wait 30s · 0 gave up"]
  expect figure(tab, "Admitting") == ["882/min", "Next is ticket 442"]
  expect figure(tab, "Browsing") == ["441", "0 left without buying"]
  expect figure(tab, "Checkout load") == ["4%", "0 stuck paying"]
  expect figure(tab, "Orders") == ["0", "0 payments failed"]
}

test "the sale ends by itself, with the orders that the rules give" {
  set_time_limit(120s)
  tab = open_console()
  tab.click("Gremlins")
  tab.click("60×")
  tab.click("Open the doors")
  wait(40s)
  var sale = Sale(:gremlins)
  play(edit sale, 250)
  expect figure(tab, "Orders")[0] == sale.shop.orders.with_commas()
  expect tab.is_visible("Gremlins · the sale is over") and tab.is_disabled("Play")
}

test "starting over asks first, unless the sale is over" {
  tab = open_console()
  step(tab, 2)
  tab.click("Start over")
  tab.click("Cancel")
  expect time_shown(tab) == "20:00:20"
  tab.click("Start over")
  tab.click("Discard it")
  expect time_shown(tab) == "20:00:00" and tab.is_visible("Open the doors")
  tab.click("Skip to the end")
  tab.click("Start over")
  expect waiting(tab) == "7,000"
}

test "going back a minute undoes that minute's moves, and keeps the earlier ones" {
  tab = open_console()
  tab.click("Coupons")
  step(tab, 3)
  before = tab.screen()
  step(tab, 2)
  tab.click("Let in Everyone")
  tab.click("Inject Slow bank")
  step(tab, 4)
  tab.click("Go back a minute")
  expect tab.screen() == before
  tab.click("Go back a minute")
  expect time_shown(tab) == "20:00:00" and tab.is_disabled("Go back a minute")
}

test "the keys step, hold the gate, go back and play" {
  tab = open_console()
  for key in ["s", "s", "h", "s"] { tab.press(key) }
  expect time_shown(tab) == "20:00:30" and figure(tab, "Browsing")[0] == "294"
  tab.press("b")
  expect time_shown(tab) == "20:00:00" and tab.is_visible("Hold the gate")
  tab.press("p")
  expect tab.is_visible("Pause")
}

test "the sale waits while the help is open, and doesn't hear its keys" {
  tab = open_console()
  tab.click("Open the doors")
  wait(900ms)
  tab.press("?")
  tab.press("p")
  wait(5s)
  expect tab.is_visible("Three rules always hold") and time_shown(tab) == "20:00:20"
  tab.click("Back to the console")
  expect not tab.is_visible("Three rules always hold") and tab.is_visible("Play")
}

test "the help explains the least rate, and gives the sale's own limits" {
  tab = open_console()
  tab.click("How it works")
  expect tab.has_text(css(".help"), "set “Admit at least” to as many as 6,000 shoppers a minute")
  expect tab.has_text(css(".help"), "payments get stuck, and fail after twenty seconds.")
  expect tab.has_text(css(".help"), "minor features once the wait reaches five minutes,")
}

test "random use doesn't break the page" {
  set_time_limit(120s)
  open_console().run_random_steps(60)
}

test "the gate stays held, though the key was pressed long enough to repeat" {
  tab = open_console()
  tab.key_down("h")
  tab.key_repeat("h")
  tab.key_up("h")
  step(tab, 1)
  expect figure(tab, "Browsing")[0] == "0"
}

// Holds a key down two minutes into a sale, and returns all that the page then shows.
fn screen_after_holding(key: Str, repeats: Int) -> Text {
  tab = open_tab("/", browser: "{repeats} repeats")
  for _ in 0..13 { tab.press("s") }
  tab.key_down(key)
  for _ in 0..repeats { tab.key_repeat(key) }
  tab.key_up(key)
  screen = tab.screen()
  tab.close()
  screen
}

test "a long press does just what a tap does, for every key but the one that steps" {
  command = commands.all[each(0..commands.all.size)]
  is_same = screen_after_holding(command.keys, 1) == screen_after_holding(command.keys, 0)
  expect is_same == (command.id != :step)
}

test "a reload comes back to the same moment of the same night, paused" {
  tab = open_console()
  tab.click("Gremlins")
  tab.click("Let in 250")
  tab.click("Play")
  wait(2900ms)
  tab.reload()
  wait(5s)
  expect time_shown(tab) == "20:01:00" and tab.is_visible("Gremlins · closes in 29m")
  expect log_lines(tab) == ["You let in 250 by hand."]
}

// At 20:08:00 the console switches Review photos off, which changes the reason for a lock.
test "no tooltip goes on saying what's no longer so" {
  set_time_limit(120s)
  target = css(each(".bar:nth-child(40)", ".bar:nth-child(50)", "[data-feature=reviews] .lock"))
  tab = open_console()
  for _ in 0..45 { tab.press("s") }
  tab.click("10×")
  tab.click("Play")
  tab.hover(target)
  wait(3500ms)
  after_resting = tab.texts(css("[role=tooltip]"))
  tab.click("Pause")
  tab.hover(target)
  wait(1s)
  fresh = tab.texts(css("[role=tooltip]"))
  expect time_shown(tab) == "20:08:10" and fresh.size == 1
  expect after_resting.all(words => words == fresh[0])
}

// Scrolls one of the page's controls to the middle of the screen, and returns where it is.
fn centered(tab: BrowserTab, controls: Str, index: Int) -> BoundingBox {
  tab.scroll_by(css(".clock"), 0.0, tab.bounding_boxes(css(controls))[index].y - 500.0)
  tab.bounding_boxes(css(controls))[index]
}

test "a swipe that scrolls the page makes no move, whichever control it starts on" {
  set_time_limit(240s)

  // Each is the points that the finger passes, from where it landed.
  path: List<(F64, F64)> = each(
    [(0.0, -120.0)],
    [(-30.0, 120.0)],
    [(-6.0, 0.0), (-6.0, -120.0)],
    [(0.0, -60.0), (-35.0, -90.0)],
  )
  tab = open_touch_screen(390, 844)
  tab.click("Coupons")
  step(tab, 1)
  saved = tab.stored(:session, "tab-rehearsal")
  expect saved?.contains("coupons") == true
  controls = "main :is(button, input)"
  for index in 0..tab.bounding_boxes(css(controls)).size {
    control = centered(tab, controls, index)
    page = tab.bounding_box(css("main"))
    (x, y) = (control.x + control.width * 0.4 - page.x, control.y + control.height / 2.0 - page.y)
    tab.finger_down(css("main"), x, y)
    for (right, down) in path { tab.finger_move(css("main"), x + right, y + down) }
    tab.finger_up()
    expect (index, tab.bounding_box(css("main")).y != page.y) == (index, true)
    expect (index, tab.stored(:session, "tab-rehearsal")) == (index, saved)
  }
}
