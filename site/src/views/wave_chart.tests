import test_tabs { BrowserTab, css, wait }
import ../helpers {
  has_class, limit_field, open_console, open_twins, percent_text, step, time_shown,
}

with test_tabs

fn tip(tab: BrowserTab, bar: Int) -> Text? {
  tab.hover(css(".bar:nth-child({bar})"))
  tab.texts(css(".reading")).first().map(words => Text(words))
}

// One shopper's load peaks at 0.587 * 800 + 0.096 * 0.633 * 64,000 = 4,359, after 17 ticks.
test "before opening, the chart shows what the whole line would do to checkout" {
  tab = open_console()
  expect tab.texts(css(".captions p"))
    == ["Nobody is inside, so no load is projected", "If 7,000 came in now: 306%"]
  expect tab.count(css(".bar.projected b")) == 34
}

test "the first 147 shoppers are cheap now, and dearest 17 ticks after they came in" {
  tab = open_console()
  step(tab, 1)
  expect tab.texts(css(".captions p")) == ["Projected to peak at 7% in 2m 40s"]
  expect tab.count(css(".bar")) == 35 and tab.count(css(".bar.projected")) == 34
  expect tip(tab, 1) == "20:00:10 · 2%" and tip(tab, 17) == "20:02:50 · 7%"

  // The chart's top is 125% of capacity, and 147 * 4,359 is 6.4% of capacity.
  expect tab.attribute(css(".bar:nth-child(17) > div"), "style") == "height: 5.1%;"
  expect tab.attribute(css(".bar:nth-child(1) i"), "style") == "height: 100%;"
  expect tab.attribute(css(".bar:nth-child(17) i"), "style") == "height: 10.8%;"
  expect tab.attribute(css(".axis > :first-child i"), "style") == "height: 36.8%;"
  expect tab.texts(css(".axis span")) == ["20:02", "20:04"]
  expect tab.attribute(css(".rule.limit"), "style") == "bottom: 68%;"
  expect tab.attribute(css(".rule.capacity"), "style") == "bottom: 80%;"
}

test "the chart keeps seven minutes, and marks a slowdown and its overload" {
  set_time_limit(120s)
  tab = open_console()
  step(tab, 66)
  expect tab.count(css(".bar.slowed")) == 0 and tab.count(css(".bar.over:not(.projected)")) == 0
  expect tab.count(css(".bar.over.projected")) > 0 and tab.count(css(".peak.danger")) == 1
  step(tab, 2)
  expect tab.count(css(".bar.slowed.over")) == 2
  expect tip(tab, 1)?.starts_with("20:04:30") == true
    and tip(tab, 42)?.starts_with("20:11:20") == true
}

fn style(tab: BrowserTab, selector: Str) -> Text { tab.attribute(css(selector), "style") else "" }

// Expects an element to be as tall as `part` is of `whole`, to a tenth of a percent.
fn expect_height(tab: BrowserTab, selector: Str, part: Int, whole: Int) {
  shown = style(tab, selector).replace("height: ", "").replace("%;", "").to_float() else -1.0
  expect (shown - F64(part) * 100.0 / F64(max(whole, 1))).abs() < 0.051
}

test "each past bar has its own tick's load, prices and admissions" {
  set_time_limit(120s)
  var twins = open_twins()
  twins.click("The console may switch them", :use_autopilot(false))
  twins.step(18)
  twins.click("Inject Cold cache", :slow(:cache, true))
  twins.step(4)
  twins.click("End Cold cache", :slow(:cache, false))
  twins.step(2)

  // No load passes 125% of capacity, so that's the chart's top.
  (tab, history) = (twins.tab, twins.sale.history)
  expect history.all(sample => sample.activity.load < 12_500_000)
  for index, sample in history {
    (bar, load) = (".bar:nth-child({index + 1})", sample.activity.load)
    page_cost = if 18 <= index < 22 { 2000 } else { 800 }
    expect style(tab, bar) == "grid-column: {42 - 24 + index + 1};"
    expect tip(tab, index + 1)?.ends_with(" · {percent_text(load)}") == true
    expect_height(tab, "{bar} > div", load, 12_500_000)
    expect_height(tab, "{bar} i", sample.activity.browsing * page_cost, load)
    expect_height(tab, ".axis > :nth-child({index + 1}) i", sample.admitted, 400)
    expect has_class(tab, bar, "slowed") == (page_cost == 2000)
    expect has_class(tab, bar, "over") == (load > 10_000_000)
  }
}

// 2,000 shoppers cost 87.2% of capacity after 17 ticks, 85.0% after 16 and 86.4% after 18.
test "a projection turns red above the limit, though it's under capacity" {
  tab = open_console()
  tab.click("Let in 1,000")
  expect tab.count(css(".bar.over")) == 0 and not has_class(tab, ".peak", "danger")
  tab.click("Let in 1,000")
  expect tab.count(css(".bar.over")) == 2 and has_class(tab, ".peak", "danger")
  expect has_class(tab, ".bar:nth-child(17)", "over")
}

// With a slow bank, one shopper's load peaks at 0.587 * 800 + 0.096 * 0.633 * 115,200 = 7,471.
test "a batch's wave stands on top of those inside, at present prices, and the chart grows to fit" {
  set_time_limit(120s)
  tab = open_console()
  tab.click("Inject Slow bank")
  tab.click("Let in 1,000")
  tab.hover("Let in 250")
  expect tab.texts(css(".supposed")) == ["If 250 came in now: 94%"]
  expect_height(tab, ".bar:nth-child(17) b", 1250 * 7471, 12_500_000)
  tab.hover("Let in Everyone")
  expect tab.texts(css(".supposed")) == ["If 6,000 came in now: 523%"]
  expect_height(tab, ".bar:nth-child(17) b", 7000 * 7471, 52_500_000)
  expect_height(tab, ".bar:nth-child(17) > div", 1000 * 7471, 52_500_000)
}

test "the chart stays tall enough for an overload that has passed" {
  set_time_limit(120s)
  var twins = open_twins()
  twins.click("Hold the gate", :hold_gate(true))
  twins.click("Let in Everyone", :let_in(7000))
  twins.step(30)
  highest = twins.sale.history.map(sample => sample.activity.load).max() else 0
  top = highest.ceil_div(2_500_000) * 2_500_000
  at = twins.sale.history.find_where(sample => sample.activity.load == highest) else 0
  expect highest > 20_000_000 and twins.sale.projection().all(load => load < 10_000_000)
  expect_height(twins.tab, ".bar:nth-child({at + 1}) > div", highest, top)
}

test "the admissions strip is cut off when the gate is at its widest" {
  tab = open_console()
  tab.type(limit_field, "100")
  for label in ["Reviews", "Live stock"] {
    tab.click(label)
    tab.click("Switch the whole chain off")
  }

  tab.click("Coupons")
  step(tab, 1)
  expect (tab.texts(css("[data-figure=Browsing] .value"))[0].to_int() else 0) > 400
  expect style(tab, ".axis > :first-child i") == "height: 100%;"
}

test "a bar's figure keeps up with the bar while the clock runs" {
  set_time_limit(120s)
  tab = open_console()
  step(tab, 1)
  tab.click("10×")
  tab.click("Play")
  tab.hover(css(".bar:last-child"))
  wait(2500ms)
  expect time_shown(tab) == "20:00:40"
  expect tab.texts(css("[role=tooltip]")) == ["20:06:20 · 0%"]
}

test "a bar's figure goes when the pointer does, even if the bar went first" {
  tab = open_console()
  step(tab, 2)
  expect tip(tab, 1) == "20:00:10 · 2%"
  tab.press("b")
  tab.hover("Play")
  for _ in 0..2 { tab.press("s") }
  expect tab.count(css(".reading")) == 0
}

test "the keyboard can read a bar's figure" {
  tab = open_console()
  tab.press("s")
  tab.focus("Hold the gate")
  tab.press("shift+tab")
  expect tab.texts(css(".reading")) == ["20:00:20 · 2%"]
  tab.press("left")
  expect tab.texts(css(".reading")) == ["20:00:10 · 2%"]
  expect has_class(tab, ".bar:first-child", "pointed") and tab.count(css(".pointed")) == 1
  tab.press("tab")
  expect tab.count(css(".reading, .pointed")) == 0
}

// The chart has no past at first, then part of one, and is full after 42 ticks.
test "the arrow keys reach every figure that the pointer does, and stop at the ends" {
  set_time_limit(120s)
  tab = open_console()
  for _ in 0..each(0, 5, 43) { tab.press("s") }
  count = tab.count(css(".bar"))
  by_pointer = List.filled_by(count, index => tip(tab, index + 1) else "")
  tab.hover("Play")
  tab.focus("Hold the gate")
  tab.press("shift+tab")
  for key in ["home", "left"] { tab.press(key) }
  for figure in by_pointer + [by_pointer[count - 1]] {
    expect tab.texts(css(".reading")) == [figure]
    tab.press("right")
  }
}

test "going back past the bar that the keyboard is on moves to the first that's left" {
  tab = open_console()
  for _ in 0..8 { tab.press("s") }
  tab.press_in("Read the chart", "home")
  tab.press("b")
  expect time_shown(tab) == "20:00:20" and tab.texts(css(".reading")) == ["20:00:10 · 2%"]
}
