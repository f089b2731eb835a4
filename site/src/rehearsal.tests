import test_tabs { BrowserTab, css, wait }
import ./helpers { limit_field, open_console, open_with_saved, skip_to_debrief, step, time_shown }

with test_tabs

// What the page says of the sale itself. The debrief's replays follow from that, and are slow.
fn shown(tab: BrowserTab) -> List<Text> {
  parts = ".clock, .figures, .gate, .feature.off, .feature:has(.pin), li.active, .endings, .log"
  tab.texts(css(parts)) + ["{tab.count(css(".autopilot :checked"))}"]
}

fn expect_a_reload_to_change_nothing(tab: BrowserTab) {
  before = shown(tab)
  tab.reload()
  expect shown(tab) == before
}

test "every kind of thing that the engineer does is still there after a reload" {
  set_time_limit(120s)
  tab = open_console()
  tab.type(limit_field, "70")
  expect_a_reload_to_change_nothing(tab)
  for label in [
    "Gremlins", "Let in 1,000", "Step ten seconds", "Hold the gate", "Gift wrap",
    "Hand Gift wrap back to the console", "The console may switch them", "Inject Slow bank",
    "Step ten seconds", "End Slow bank", "Release the gate", "Skip to the end", "Go back a minute",
    "Skip to the end", "Rehearse again", "The Shout-out",
  ] {
    before = shown(tab)
    tab.click(label)
    expect shown(tab) != before
    expect_a_reload_to_change_nothing(tab)
  }
}

test "a new tab takes up the rehearsal of one that was closed" {
  tab = open_console()
  tab.click("Coupons")
  step(tab, 2)
  before = shown(tab)
  tab.close()
  expect shown(open_console()) == before
}

test "the debrief is the same after a reload" {
  set_time_limit(120s)
  tab = open_console()
  tab.click("Let in 1,000")
  skip_to_debrief(tab)
  before = tab.texts(css(".band"))
  expect tab.count(css(".run strong")) == 3
  tab.reload()
  wait(1s)
  expect tab.texts(css(".band")) == before
}

test "each of two tabs comes back to its own rehearsal" {
  (first, second) = (open_console(), open_console())
  step(first, 2)
  step(second, 5)
  step(first, 1)
  first.reload()
  second.reload()
  expect [first, second].map(tab => time_shown(tab)) == ["20:00:30", "20:00:50"]
}

test "a saved rehearsal is taken up only if it can be read" {
  saved =
    `{"night":"gremlins","now":1,"moves":[{"tick":0,"actor":"engineer","move":{"set_limit":60}}]}`
  tab = open_with_saved(saved)
  expect time_shown(tab) == "20:00:10" and tab.is_visible("Limit 60%")
  fresh = open_with_saved(each("nonsense", saved.replace("60", "400")))
  expect fresh.is_visible("Lantern Night · about to open") and fresh.is_visible("Limit 85%")
}

test "the sale goes on when nothing can be saved" {
  tab = open_console()
  tab.set_storage_full(true)
  step(tab, 3)
  expect time_shown(tab) == "20:00:30" and tab.count(css("[role=alert]")) == 1
  tab.click("Dismiss")
  step(tab, 1)
  expect tab.count(css("[role=alert]")) == 0
}
