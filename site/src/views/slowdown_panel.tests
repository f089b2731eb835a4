import test_tabs { BrowserTab, css }
import ../helpers { figure, finish, next_ticket, open_console, open_with_saved, step, time_shown }

with test_tabs

test "an injected slowdown shuts the gate on a full shop, and can be ended early" {
  tab = open_console()
  tab.click("The console may switch them")
  step(tab, 24)
  tab.click("Inject Slow bank")
  expect tab.is_visible("Shut: over the limit")
  ticket = next_ticket(tab)
  step(tab, 5)
  expect figure(tab, "Admitting") == ["0/min", ticket]
  expect figure(tab, "Orders")[1] != "0 payments failed"
  expect tab.texts(css("li.active strong")) == ["Slow bank · 2m 10s left"]
  tab.click("End Slow bank")
  expect tab.count(css("li.active")) == 0 and tab.is_visible("Inject Slow bank")
}

test "a slowdown ends by itself after three minutes, and a night brings its own" {
  tab = open_console()
  tab.click("Gremlins")
  tab.click("Inject Database failover")
  step(tab, 17)
  expect tab.texts(css("li.active strong")) == ["Database failover · 10s left"]
  step(tab, 1)
  expect tab.count(css("li.active")) == 0
  step(tab, 12)
  expect tab.texts(css("li.active strong")) == ["Cold cache · 3m left"]
}

test "each slowdown says what it does, and its bar runs down" {
  tab = open_console()
  expect tab.texts(css("[aria-label=Slowdowns] small")) == [
    "Each lasts 3m",
    "Payments cost 80% more",
    "Pages cost 2.5 times as much",
    "Everything costs 60% more",
  ]
  tab.click("Inject Cold cache")
  step(tab, 6)
  expect tab.attribute(css("li.active"), "style") == "--left: 66%;"
}

// Lantern Night with no moves, at this tick. Its own Slow bank strikes at 66, which is 20:11:00.
fn open_at(tick: Int) -> BrowserTab { open_with_saved("\{\"now\":{tick}}") }

// The title of Slow bank's row, and whatever stands at the row's end.
fn bank_row(tab: BrowserTab) -> List<Text> {
  tab.texts(css("[aria-label=Slowdowns] li:first-child :is(strong, button, .trouble)"))
}

fn own_moves(tab: BrowserTab) -> List<Text> { tab.texts(css(".log .engineer span")).reversed() }

test "the night's own trouble has no button, even after a reload" {
  set_time_limit(120s)
  tab = open_at(65)
  expect bank_row(tab) == ["Slow bank", "Inject"]
  step(tab, 1)
  expect time_shown(tab) == "20:11:00"
  expect bank_row(tab) == ["Slow bank · 3m left", "Tonight's trouble"]
  tab.reload()
  expect bank_row(tab) == ["Slow bank · 3m left", "Tonight's trouble"]
  expect finish(tab) == "18,193"
}

test "trouble takes over an injected slowdown, and lasts three minutes from then" {
  set_time_limit(120s)
  tab = open_at(60)
  tab.click("Inject Slow bank")
  step(tab, 5)
  expect bank_row(tab) == ["Slow bank · 2m 10s left", "End"]
  step(tab, 1)
  expect bank_row(tab) == ["Slow bank · 3m left", "Tonight's trouble"]
  step(tab, 17)
  expect bank_row(tab) == ["Slow bank · 10s left", "Tonight's trouble"]
  step(tab, 1)
  expect time_shown(tab) == "20:14:00" and bank_row(tab) == ["Slow bank", "Inject"]
  expect finish(tab) == "18,095"
}

test "ending an injected slowdown doesn't ward off the trouble" {
  set_time_limit(120s)
  tab = open_at(60)
  tab.click("Inject Slow bank")
  step(tab, 3)
  tab.click("End Slow bank")
  step(tab, 3)
  expect bank_row(tab) == ["Slow bank · 3m left", "Tonight's trouble"]
  expect finish(tab) == "17,905"
}

test "another slowdown can be injected and ended during the trouble" {
  set_time_limit(120s)
  tab = open_at(70)
  tab.click("Inject Cold cache")
  step(tab, 2)
  tab.click("End Cold cache")
  expect tab.texts(css("li.active strong")) == ["Slow bank · 2m left"]
  expect finish(tab) == "18,115"
}

test "once the trouble is over, its slowdown can be injected and ended again" {
  set_time_limit(120s)
  tab = open_at(84)
  tab.click("Inject Slow bank")
  step(tab, 1)
  tab.click("End Slow bank")
  expect own_moves(tab) == ["You injected: Slow bank.", "You ended: Slow bank."]
  expect finish(tab) == "18,269"
}

test "a rehearsal that was saved with the trouble ended opens without that, and keeps its best" {
  set_time_limit(120s)
  tab = open_with_saved(
    `{"night":"lanterns","moves":[{"tick":66,"actor":"engineer","move":{"slow":["bank",false]}}],"now":70}`
  )
  tab.store(:local, "records", `{"orders_by_night":{"lanterns":19322}}`)
  expect time_shown(tab) == "20:11:40" and own_moves(tab).is_empty()
  expect bank_row(tab) == ["Slow bank · 2m 20s left", "Tonight's trouble"]
  expect finish(tab) == "18,193"
  tab.click("Rehearse again")
  expect tab.texts(css(".best")) == ["Best 19,322"]
}

test "the keys still work when trouble takes away the button that had the focus" {
  set_time_limit(120s)
  tab = open_at(65)
  tab.focus("Inject Slow bank")
  tab.press("s")
  tab.press("s")
  expect bank_row(tab) == ["Slow bank · 2m 50s left", "Tonight's trouble"]
  tab.press("tab")
  expect tab.is_focused("Inject Cold cache")
}
