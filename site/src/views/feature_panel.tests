import test_tabs { BrowserTab, css }
import ../helpers { figure, open_console, step, time_shown }

with test_tabs

fn switched_off(tab: BrowserTab) -> List<Text> { tab.texts(css(".feature.off label")) }

// Of a visit's 54,800, gift wrap is 6,000 * 0.633, and it wins 6 of each 633 orders.
test "a sacrifice says what it's worth, and widens the gate" {
  tab = open_console()
  expect tab.texts(css("[data-feature=gift_wrap] small")) == ["7% of load · 1% of sales"]
  expect tab.texts(css("[data-feature=reviews] small")) == ["3% of load · 7% of sales"]
  tab.click("Gift wrap")
  expect switched_off(tab) == ["Gift wrap"]
  expect figure(tab, "Admitting")[0] == "948/min"
  expect tab.count(css(".map > svg path")) == 7 and tab.count(css(".map path.lit")) == 6
}

test "a feature that others depend on stays on, and says which" {
  tab = open_console()
  tab.click("Reviews")
  expect tab.is_checked("Reviews") and switched_off(tab).is_empty()
  expect tab.has_text(css(".toast"), "Reviews must stay on for Review photos and Suggestions.")
  tab.click("Switch the whole chain off")
  expect switched_off(tab)
    == ["Reviews", "Review photos", "Review videos", "Suggestions", "Bundles"]

  tab.click("Bundles")
  expect not tab.is_checked("Bundles")
  expect tab.has_text(css(".toast"), "Bundles can't run without Suggestions.")
  tab.click("Switch the whole chain on")
  expect switched_off(tab) == ["Review photos", "Review videos"]
}

test "the console leaves a pinned feature alone until it's handed back" {
  tab = open_console()
  tab.click("Gift wrap")
  tab.click("Gift wrap")
  step(tab, 30)
  expect switched_off(tab) == ["Review videos"] and not tab.is_checked("Review videos")
  tab.click("Hand Gift wrap back to the console")
  step(tab, 6)
  expect switched_off(tab) == ["Review videos", "Gift wrap"]
}

test "the console switches nothing unless it may" {
  tab = open_console()
  tab.click("The console may switch them")
  tab.click("Skip to the end")
  expect tab.is_visible("No feature has been off.") and not tab.is_visible("Reviews")
}

test "only the latest refusal's offer stands" {
  tab = open_console()
  tab.click("Reviews")
  tab.click("Delivery dates")
  tab.click("Switch the whole chain off")
  expect switched_off(tab) == ["Delivery dates", "Gift wrap"]
}

const refusal = "Reviews must stay on for Review photos and Suggestions."
const offer = "Switch the whole chain off"

// Whether the refusal to switch Reviews off shows. It never does without its offer.
fn is_offered(tab: BrowserTab) -> Bool {
  expect tab.has_text(css(".toast"), refusal) == tab.is_visible(offer)
  tab.is_visible(offer)
}

test "an offer goes when the sale ends, and leaves the next rehearsal alone" {
  set_time_limit(120s)
  tab = open_console()
  step(tab, 1)
  tab.click("Reviews")
  expect is_offered(tab)
  tab.click("Skip to the end")
  expect not is_offered(tab)
  tab.click("Rehearse again")
  expect not is_offered(tab)
  expect tab.count(css(".feature :checked")) == 9 and tab.count(css(".log li")) == 0
}

test "an offer goes on going back a minute, and can still be taken after a step" {
  tab = open_console()
  step(tab, 12)
  expect time_shown(tab) == "20:02:00"
  tab.click("Reviews")
  tab.click("Go back a minute")
  expect not is_offered(tab)
  tab.click("Reviews")
  step(tab, 1)
  tab.click(offer)
  expect switched_off(tab)
    == ["Reviews", "Review photos", "Review videos", "Suggestions", "Bundles"]
}

test "shoppers stop seeing just the feature that's off" {
  tab = open_console()
  for (label, words) in [
    ("Review videos", "12 videos"), ("Review photos", "86 photos"), ("Bundles", "Three for $30"),
    ("Suggestions", "You may like"), ("Reviews", "2,318 reviews"), ("Gift wrap", "Wrap it"),
    ("Delivery dates", "Arrives Friday"), ("Live stock", "Only 14 left"), ("Coupons", "Add a code"),
  ] {
    expect tab.has_text(css(".storefront"), words)
    tab.click(label)
    expect not tab.has_text(css(".storefront"), words)
  }
}

// With a cold cache a visit costs 35,800 in pages and 40,500 in paying, and videos are 5,800 of it.
test "a feature's share of the load follows the slowdowns" {
  tab = open_console()
  tab.click("Inject Cold cache")
  expect tab.texts(css("[data-feature=videos] small")) == ["8% of load · 1% of sales"]
}

test "a lock marks just the switches that would be refused" {
  tab = open_console()
  tab.click("Gift wrap")
  tab.click("Delivery dates")
  expect tab.texts(css(".feature:has(.lock) label"))
    == ["Reviews", "Review photos", "Suggestions", "Live stock", "Gift wrap"]
  expect tab.name_of(css("[data-feature=gift_wrap] .lock"))
    == "Gift wrap can't run without Delivery dates."
}
