import test_tabs { BrowserTab, css, wait }
import ../helpers { figure, open_console, open_with_saved, step, time_shown }

with test_tabs

fn switched_off(tab: BrowserTab) -> List<Text> { tab.texts(css(".feature.off label")) }

// Of a visit's 54,800, gift wrap is 6,000 * 0.633, and it wins 6 of each 633 orders.
test "a sacrifice says what it's worth, and widens the gate" {
  tab = open_console()
  expect tab.texts(css("[data-feature=gift_wrap] small")) == ["7% of load · 1% of sales"]
  expect tab.texts(css("[data-feature=reviews] small")) == ["3% of load · 7% of sales"]
  tab.click("Gift wrap")
  expect switched_off(tab) == ["Gift wrap"]
  expect figure(tab, "Admitting")[0] == "948/min"
  expect tab.count(css(".map > svg path")) == 7 and tab.count(css(".map path.lit")) == 6
}

test "a feature that others depend on stays on, and says which" {
  tab = open_console()
  tab.click("Reviews")
  expect tab.is_checked("Reviews") and switched_off(tab).is_empty()
  expect tab.has_text(css(".toast"), "Reviews must stay on for Review photos and Suggestions.")
  tab.click("Switch the whole chain off")
  expect switched_off(tab)
    == ["Reviews", "Review photos", "Review videos", "Suggestions", "Bundles"]

  tab.click("Bundles")
  expect not tab.is_checked("Bundles")
  expect tab.has_text(css(".toast"), "Bundles can't run without Suggestions.")
  tab.click("Switch the whole chain on")
  expect switched_off(tab) == ["Review photos", "Review videos"]
}

test "the console leaves a pinned feature alone until it's handed back" {
  tab = open_console()
  tab.click("Gift wrap")
  tab.click("Gift wrap")
  step(tab, 30)
  expect switched_off(tab) == ["Review videos"] and not tab.is_checked("Review videos")
  tab.click("Hand Gift wrap back to the console")
  step(tab, 6)
  expect switched_off(tab) == ["Review videos", "Gift wrap"]
}

test "the console switches nothing unless it may" {
  tab = open_console()
  tab.click("The console may switch them")
  tab.click("Skip to the end")
  expect tab.is_visible("No feature has been off.") and not tab.is_visible("Reviews")
}

test "only the latest refusal's offer stands" {
  tab = open_console()
  tab.click("Reviews")
  tab.click("Delivery dates")
  tab.click("Switch the whole chain off")
  expect switched_off(tab) == ["Delivery dates", "Gift wrap"]
}

const refusal = "Reviews must stay on for Review photos and Suggestions."
const offer = "Switch the whole chain off"

// Whether the refusal to switch Reviews off shows. It never does without its offer.
fn is_offered(tab: BrowserTab) -> Bool {
  is_shown = tab.is_visible(offer)
  expect tab.count(css(".toast"), showing: refusal) == if is_shown { 1 } else { 0 }
  is_shown
}

test "an offer goes when the sale ends, and leaves the next rehearsal alone" {
  set_time_limit(120s)
  tab = open_console()
  step(tab, 1)
  tab.click("Reviews")
  expect is_offered(tab)
  tab.click("Skip to the end")
  expect not is_offered(tab)
  tab.click("Rehearse again")
  expect not is_offered(tab)
  expect tab.count(css(".feature :checked")) == 9 and tab.count(css(".log li")) == 0
}

test "an offer goes on going back a minute, and can still be taken after a step" {
  tab = open_console()
  step(tab, 12)
  expect time_shown(tab) == "20:02:00"
  tab.click("Reviews")
  tab.click("Go back a minute")
  expect not is_offered(tab)
  tab.click("Reviews")
  step(tab, 1)
  tab.click(offer)
  expect switched_off(tab)
    == ["Reviews", "Review photos", "Review videos", "Suggestions", "Bundles"]
}

test "an offer stands for ten seconds while the clock runs" {
  tab = open_console()
  tab.click("Reviews")
  tab.click("Open the doors")
  wait(9900ms)
  expect is_offered(tab)
  wait(200ms)
  expect not is_offered(tab)
}

// What the engineer can do while an offer stands, and whether it's still the same sale afterward.
table Act         | control: Str        | keeps_sale: Bool {
  step            | "Step ten seconds"  | true
  run_clock       | "Play"              | true
  other_move      | "Inject Cold cache" | true
  keep_rehearsing | "Start over"        | true
  start_over      | "Start over"        | false
  go_back         | "Go back a minute"  | false
  skip            | "Skip to the end"   | false
  rehearse_again  | "Rehearse again"    | false
  change_night    | "Gremlins"          | false
}

// Returns false if the page has no way to do that now.
fn perform(tab: BrowserTab, act: Act) -> Bool {
  if tab.count(act.control) == 0 or tab.is_disabled(act.control) { return false }
  if act == :change_night and tab.is_checked(act.control) { return false }
  tab.click(act.control)
  match act {
    :run_clock => {
      wait(500ms)
      if tab.is_visible("Pause") { tab.click("Pause") }
    }
    :keep_rehearsing if tab.is_visible("Cancel") => tab.click("Cancel")
    :start_over if tab.is_visible("Discard it") => tab.click("Discard it")
    else => {}
  }

  true
}

// With the gate held from the start the shop stays empty, so the sale ends at tick 180.
table Start | tick: Int {
  opening   | 0
  under_way | 8
  last_tick | 179
}

// Has a fresh refusal on the page before each act. Returns how many of them could be performed.
fn follow_offers(start: Start, acts: [Act]) -> Int {
  hold = `{"tick":0,"actor":"engineer","move":{"hold_gate":true}}`
  tab = open_with_saved("\{\"now\":{start.tick},\"moves\":[{hold}]}")
  var performed = 0
  for act in acts {
    was_open = not tab.is_visible("Rehearse again")
    if was_open { tab.click("Reviews") }
    expect is_offered(tab) == was_open
    if not perform(tab, act) { continue }
    performed += 1
    expect is_offered(tab) == (was_open and act.keeps_sale and not tab.is_visible("Rehearse again"))
  }

  performed
}

test "an offer stands just as long as its sale, whichever way that goes" {
  set_time_limit(120s)
  expect follow_offers(:opening, [:change_night, :other_move, :run_clock, :go_back, :skip]) == 5
  expect follow_offers(:under_way, [:step, :keep_rehearsing, :go_back, :go_back]) == 4
  expect follow_offers(:last_tick, [:step, :rehearse_again, :step, :start_over]) == 4
  expect follow_offers(:last_tick, [:run_clock, :go_back, :start_over]) == 3
  expect follow_offers(:opening, [:change_night, :step, :change_night]) == 2
}

type Acts = List<Act> where it.size <= 6

test "an offer stands just as long as its sale, whatever is done" (start: Start, acts: Acts) {
  set_time_limit(120s)
  _ = follow_offers(start, acts)
}

test "shoppers stop seeing just the feature that's off" {
  tab = open_console()
  for (label, words) in [
    ("Review videos", "12 videos"), ("Review photos", "86 photos"), ("Bundles", "Three for $30"),
    ("Suggestions", "You may like"), ("Reviews", "2,318 reviews"), ("Gift wrap", "Wrap it"),
    ("Delivery dates", "Arrives Friday"), ("Live stock", "Only 14 left"), ("Coupons", "Add a code"),
  ] {
    expect tab.has_text(css(".storefront"), words)
    tab.click(label)
    expect not tab.has_text(css(".storefront"), words)
  }
}

// With a cold cache a visit costs 35,800 in pages and 40,500 in paying, and videos are 5,800 of it.
test "a feature's share of the load follows the slowdowns" {
  tab = open_console()
  tab.click("Inject Cold cache")
  expect tab.texts(css("[data-feature=videos] small")) == ["8% of load · 1% of sales"]
}

test "a lock marks just the switches that would be refused" {
  tab = open_console()
  tab.click("Gift wrap")
  tab.click("Delivery dates")
  expect tab.texts(css(".feature:has(.lock) label"))
    == ["Reviews", "Review photos", "Suggestions", "Live stock", "Gift wrap"]
  expect tab.name_of(css("[data-feature=gift_wrap] .lock"))
    == "Gift wrap can't run without Delivery dates."
}
