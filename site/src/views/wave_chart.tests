import test_tabs { BrowserTab, css }
import ../helpers { open_console, step }

with test_tabs

fn tip(tab: BrowserTab, bar: Int) -> Text? {
  tab.attribute(css(".bar:nth-child({bar})"), "data-tip")
}

// One shopper's load peaks at 0.587 * 800 + 0.096 * 0.633 * 64,000 = 4,359, after 17 ticks.
test "before opening, the chart shows what the whole line would do to checkout" {
  tab = open_console()
  expect tab.texts(css(".captions p"))
    == ["Nobody is inside, so no load is projected", "If 7,000 came in now: 306%"]
  expect tab.count(css(".bar.projected b")) == 34
}

test "the first 147 shoppers are cheap now, and dearest 17 ticks after they came in" {
  tab = open_console()
  step(tab, 1)
  expect tab.texts(css(".captions p")) == ["Projected to peak at 7% in 2m 40s"]
  expect tab.count(css(".bar")) == 35 and tab.count(css(".bar.projected")) == 34
  expect tip(tab, 1) == "20:00:10 · 2%" and tip(tab, 17) == "20:02:50 · 7%"

  // The chart's top is 125% of capacity, and 147 * 4,359 is 6.4% of capacity.
  expect tab.attribute(css(".bar:nth-child(17) > div"), "style") == "height: 5.1%;"
  expect tab.attribute(css(".bar:nth-child(1) i"), "style") == "height: 100%;"
  expect tab.attribute(css(".bar:nth-child(17) i"), "style") == "height: 10.8%;"
  expect tab.attribute(css(".axis > :first-child i"), "style") == "height: 36.8%;"
  expect tab.texts(css(".axis span")) == ["20:02", "20:04"]
  expect tab.attribute(css(".rule.limit"), "style") == "bottom: 68%;"
  expect tab.attribute(css(".rule.capacity"), "style") == "bottom: 80%;"
}

test "the chart keeps seven minutes, and marks a slowdown and its overload" {
  set_time_limit(120s)
  tab = open_console()
  step(tab, 66)
  expect tab.count(css(".bar.slowed")) == 0 and tab.count(css(".bar.over:not(.projected)")) == 0
  expect tab.count(css(".bar.over.projected")) > 0 and tab.count(css(".peak.danger")) == 1
  step(tab, 2)
  expect tab.count(css(".bar.slowed.over")) == 2
  expect tip(tab, 1)?.starts_with("20:04:30") == true
    and tip(tab, 42)?.starts_with("20:11:20") == true
}
