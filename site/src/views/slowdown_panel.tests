import test_tabs { css }
import ../helpers { figure, open_console, step }

with test_tabs

test "an injected slowdown shuts the gate on a full shop, and can be ended early" {
  tab = open_console()
  tab.click("The console may switch them")
  step(tab, 24)
  tab.click("Inject Slow bank")
  expect tab.is_visible("Shut: over the limit")
  ticket = figure(tab, "Admitting")[1]
  step(tab, 5)
  expect figure(tab, "Admitting") == ["0/min", ticket]
  expect figure(tab, "Orders")[1] != "0 payments failed"
  expect tab.texts(css("li.active strong")) == ["Slow bank · 2m 10s left"]
  tab.click("End Slow bank")
  expect tab.count(css("li.active")) == 0 and tab.is_visible("Inject Slow bank")
}

test "a slowdown ends by itself after three minutes, and a night brings its own" {
  tab = open_console()
  tab.click("Gremlins")
  tab.click("Inject Database failover")
  step(tab, 17)
  expect tab.texts(css("li.active strong")) == ["Database failover · 10s left"]
  step(tab, 1)
  expect tab.count(css("li.active")) == 0
  step(tab, 12)
  expect tab.texts(css("li.active strong")) == ["Cold cache · 3m left"]
}

test "each slowdown says what it does, and its bar runs down" {
  tab = open_console()
  expect tab.texts(css("[aria-label=Slowdowns] small")) == [
    "Each lasts 3m",
    "Payments cost 80% more",
    "Pages cost 2.5 times as much",
    "Everything costs 60% more",
  ]
  tab.click("Inject Cold cache")
  step(tab, 6)
  expect tab.attribute(css("li.active"), "style") == "--left: 66%;"
}
