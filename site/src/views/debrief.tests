import test_tabs { BrowserTab, css, wait }
import ../figures { Figures }
import ../helpers {
  diwali, figure, limit_field, log_lines, open_console, open_twins, open_with_nights, percent_text,
  saving_shown, skip_to_debrief, step, time_shown,
}
import ../replay
import ../sale { Sale }

with test_tabs

fn number(text: Str) -> Int {
  text.replace(",", "").replace("−", "-").to_int() else panic("not a number")
}

test "a night with no moves ties with the console, and accounts for everyone" {
  set_time_limit(120s)
  tab = open_console()
  skip_to_debrief(tab)
  expect tab.texts(css("hgroup > *"))
    == ["18,193 orders completed", "That's just what the console gets on its own. Can you beat it?"]
  expect tab.is_visible("Where all 34,360 went")
  endings = tab.texts(css(".endings dd")).map(text => number(text))
  expect endings == [18_193, 34_360 - 18_193 - 3043 - 35, 0, 3043, 35]
  expect tab.texts(css(".endings dt")) == [
    "Ordered",
    "Left without buying",
    "Payment failed",
    "Gave up waiting",
    "Still in line at closing",
  ]
  expect tab.count(css(".run:first-child .danger")) == 0
  expect tab.attribute(css("[data-ending=ordered]"), "style") == "--share: 52%;"
}

test "the three nights side by side are the three that the rules give" {
  set_time_limit(120s)
  tab = open_console()
  tab.click("Hold the gate")
  skip_to_debrief(tab)
  open = replay.without_gate(Sale(:lanterns))
  expect tab.texts(css(".run p")) == [
    "0 ordered",
    "0 failed",
    "18,193 ordered",
    "0 failed",
    "{open.shop.orders.with_commas()} ordered",
    "{open.shop.failed.with_commas()} failed",
  ]
  expect tab.is_visible("That's 18,193 fewer than the console gets on its own.")
  expect tab.attribute(css(".run:first-child .load"), "d") == "M0 200{"V200h1".repeat(180)}V200Z"

  // With no waiting room, the load goes off the top of its chart, and only the overload is red.
  expect tab.attribute(css(".run:last-child .overload"), "d")?.contains("V0h1") == true
  expect tab.attribute(css(".run:last-child .load"), "d")?.contains("V0h1") == false
}

expect area([30, 120, 999], 100) == "M0 200V170h1V100h1V100h1V200Z"

// Of the first 1,000 tickets, 69 buy only with a coupon, where the odds say 70.
test "a sacrifice that made room that nobody used is shown as a loss" {
  set_time_limit(120s)
  tab = open_console()
  tab.click("Hold the gate")
  tab.click("Let in 1,000")
  tab.click("Coupons")
  skip_to_debrief(tab)
  expect tab.texts(css(".savings tbody :is(td, th)"))[4..] == ["70", "0", "−69"]
  expect tab.texts(css(".savings thead th")) == [
    "Feature", "Off for", "Load saved", "Room made", "Buyers put off", "Failures avoided",
    "Orders saved",
  ]
}

test "giving up the minor features from the start beats the console" {
  set_time_limit(120s)
  tab = open_console()
  for label in ["Review videos", "Review photos", "Gift wrap", "Bundles"] { tab.click(label) }
  skip_to_debrief(tab)
  expect tab.is_visible("That's 565 more than the console gets on its own.")
  expect tab.texts(css(".savings tbody tr:last-child :is(td, th)"))[0] == "Gift wrap"
  expect tab.count(css(".savings tbody tr:last-child strong .success")) == 1
  expect not tab.has_text(css(".savings"), "…")
}

test "leaving in the middle of the replays leaves nothing of them behind" {
  set_time_limit(120s)
  tab = open_console()
  tab.click("Skip to the end")
  wait(50ms)
  expect tab.has_text(css(".savings"), "…")
  tab.click("Rehearse again")
  wait(1s)
  expect time_shown(tab) == "20:00:00" and tab.is_visible("No feature has been off.")
  tab.click("Gremlins")
  skip_to_debrief(tab)
  expect tab.texts(css(".run strong"))[..2] == ["14,496", "14,496"]
}

test "a lone sacrifice is credited with the failures that a night without it has more" {
  set_time_limit(120s)
  tab = open_console()
  tab.click("The console may switch them")
  skip_to_debrief(tab)
  failed_before = number(tab.texts(css("[data-ending=failed] dd"))[0])
  tab.click("Rehearse again")
  tab.click("The console may switch them")
  tab.click("Gift wrap")
  skip_to_debrief(tab)
  avoided = failed_before - number(tab.texts(css("[data-ending=failed] dd"))[0])
  shown = tab.texts(css(".savings tbody :is(td, th)"))[5]
  expect avoided != 0 and number(shown) == avoided
}

test "a sacrifice that loses orders is shown as losing what a night that keeps it has more" {
  set_time_limit(120s)
  tab = open_console()
  tab.click("Coupons")
  skip_to_debrief(tab)
  expect tab.is_visible("17,005 orders completed")
  expect saving_shown(tab, "Coupons") == ("−1,243", "0")
  expect saving_shown(tab, "Delivery dates") == ("+317", "+216")
  expect saving_shown(tab, "Gift wrap") == ("+326", "+57")
  for label in ["Rehearse again", "Coupons", "Coupons"] { tab.click(label) }
  skip_to_debrief(tab)
  expect tab.is_visible("18,248 orders completed")
}

test "the console's own sacrifices are compared with nights on which it chooses afresh" {
  set_time_limit(120s)
  tab = open_console()
  skip_to_debrief(tab)
  expect saving_shown(tab, "Coupons") == ("−55", "0")
  expect saving_shown(tab, "Live stock") == ("+313", "0")
  expect saving_shown(tab, "Gift wrap") == ("+1,240", "+88")
  expect tab.has_text(css("[aria-label=Savings] .footnote"), "the console chooses afresh")
}

test "a console that may not switch doesn't in the replays either" {
  set_time_limit(120s)
  tab = open_console()
  tab.click("The console may switch them")
  tab.click("Gift wrap")
  skip_to_debrief(tab)
  expect tab.is_visible("15,566 orders completed")
  expect saving_shown(tab, "Gift wrap") == ("+986", "+9")
}

test "a sacrifice is compared with never making it, and not with the console's timing" {
  set_time_limit(120s)
  tab = open_console()
  tab.click("Gremlins")
  tab.click("Gift wrap")
  skip_to_debrief(tab)
  expect tab.texts(css("hgroup > *"))
    == ["14,101 orders completed", "That's 395 fewer than the console gets on its own."]
  expect saving_shown(tab, "Gift wrap") == ("+668", "0")
}

// Presses a batch's button a minute in and finishes. Returns the orders and the failures.
fn finish_with_batch(tab: BrowserTab, batch: Str) -> (Int, Int) {
  step(tab, 6)
  tab.click("Let in {batch}")
  tab.reload()
  skip_to_debrief(tab)
  (number(figure(tab, "Orders")[0]), number(tab.texts(css("[data-ending=failed] dd"))[0]))
}

// With Coupons on, the line moves more slowly, so the same button finds more people waiting.
test "a replay presses the same batch's button, however many that let in the first time" {
  set_time_limit(120s)
  (at_door, batch) = each((450, "250"), (1200, "1,000"), (3000, "Everyone"))
  figures = Figures { ..diwali, at_door, arrivals: [0, 900, 300] }
  tab = open_with_nights([("Diwali", figures)])
  for label in ["Diwali", "Coupons"] { tab.click(label) }
  (orders, failed) = finish_with_batch(tab, batch)
  (saved, avoided) = saving_shown(tab, "Coupons")
  for label in ["Rehearse again", "Coupons", "Coupons"] { tab.click(label) }
  (kept_orders, kept_failed) = finish_with_batch(tab, batch)
  expect (number(saved), number(avoided)) == (orders - kept_orders, kept_failed - failed)
}

test "each run's chart and figures are its own, and the rivals meet an injected slowdown too" {
  set_time_limit(120s)
  var twins = open_twins()
  twins.click("Let in 1,000", :let_in(1000))
  twins.step(20)
  twins.click("Inject Database failover", :slow(:failover, true))
  skip_to_debrief(twins.tab)
  twins.sale.run_until(999)

  // The rivals are played here by hand, and not by replay.stet.
  var alone = Sale(:lanterns), open = Sale(:lanterns)
  _ = open.make(:use_autopilot(false), :engineer)
  for tick in 0..250 {
    _ = open.make(:let_in(60_000), :engineer)
    if tick == 20 {
      _ = alone.make(:slow(:failover, true), :engineer)
      _ = open.make(:slow(:failover, true), :engineer)
    }

    alone.step()
    open.step()
  }

  tab = twins.tab
  for index, sale in [twins.sale, alone, open] {
    (run, shop) = (".run:nth-child({index + 1})", sale.shop)
    highest = sale.history.map(sample => sample.activity.load).max() else 0
    expect tab.texts(css("{run} p"))
      == ["{shop.orders.with_commas()} ordered", "{shop.failed.with_commas()} failed"]
    expect tab.count(css("{run} .danger")) == min(shop.failed, 1)
    expect tab.name_of(css("{run} svg")) == "Load peaked at {percent_text(highest)}"
    expect tab.attribute(css("{run} svg"), "viewBox") == "0 0 {sale.now} 200"
    expect tab.attribute(css("{run} .capacity"), "d") == "M0 100H{sale.now}"
  }

  expect tab.texts(css(".run h3")) == ["Your night", "The console on its own", "No waiting room"]
}

test "README.md's example runs as it's shown" {
  set_time_limit(120s)
  tab = open_console()
  tab.click("The Shout-out")
  tab.type(limit_field, "90")
  tab.click("Review videos")
  skip_to_debrief(tab)
  expect tab.texts(css("hgroup > *"))
    == ["18,372 orders completed", "That's 1,060 more than the console gets on its own."]
  expect tab.texts(css(".run strong")) == ["18,372", "17,312", "10,702"]
  expect tab.texts(css(".run:last-child p")) == ["10,702 ordered", "11,992 failed"]
  expect saving_shown(tab, "Review videos") == ("+684", "0")
  expect saving_shown(tab, "Gift wrap") == ("+789", "0")
  tab.click("Rehearse again")
  expect tab.texts(css("label:has(.best) :is(strong, .best)")) == ["The Shout-out", "Best 18,372"]
}

test "each feature of a chain that's switched off together has its own saving" {
  set_time_limit(120s)
  tab = open_console()
  tab.click("Live stock")
  tab.click("Switch the whole chain off")
  chain: List<Text> = ["Bundles", "Suggestions", "Gift wrap", "Delivery dates", "Live stock"]
  expect log_lines(tab).reversed() == chain.map(name => "You switched {name} off.")
  skip_to_debrief(tab)
  expect tab.is_visible("17,327 orders completed")
  expect saving_shown(tab, "Live stock") == ("−802", "0")
  expect saving_shown(tab, "Suggestions") == ("−419", "−87")
  expect saving_shown(tab, "Delivery dates") == ("+139", "+154")
  expect saving_shown(tab, "Review videos") == ("−150", "−150")
}

test "going back to just after a batch keeps it, in the log and in the savings" {
  set_time_limit(120s)
  tab = open_console()
  for label in ["The Shout-out", "Coupons"] { tab.click(label) }
  step(tab, 6)
  tab.click("Let in Everyone")
  step(tab, 6)
  tab.click("Go back a minute")
  expect time_shown(tab) == "20:01:00"
  expect log_lines(tab) == ["You let in 2,020 by hand.", "You switched Coupons off."]
  skip_to_debrief(tab)
  expect tab.is_visible("16,898 orders completed")
  expect saving_shown(tab, "Coupons") == ("−358", "0")
}
