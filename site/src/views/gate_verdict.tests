import json
import test_tabs { BrowserTab, css, wait }
import ../figures { Figures }
import ../helpers {
  as_asked, diwali, enter_least, figure, has_class, limit_field, log_lines, night_of, open_console,
  open_with_nights, open_with_saved, stall, step, troubled_diwali, verdict_shown, waiting,
}
import ../moves { LeastRate, Limit }
import ../nights { Night }
import ../replay
import ../sale { Sale }

with test_tabs

const as_paced = "That's a pace checkout can keep up with."

const at_the_limit: List<Text> = ["Shut: at the limit", "There's no room until the wave passes."]

const no_steady_pace: List<Text> = [
  "Shut: no steady pace",
  "A few would fit. Set a least rate to admit them.",
]

// Whether the verdict is lit as open, and whether it's lit as an alarm.
fn lamps(tab: BrowserTab) -> (Bool, Bool) {
  (has_class(tab, ".verdict", "open"), has_class(tab, ".verdict", "alarm"))
}

// In a failover, 1,000 shoppers peak at 69.7% of capacity, and one more a tick would add 0.5%. One
// more alone would add 0.07%.
test "the gate tells being over the limit from having no steady pace, being at it and being held" {
  tab = open_console()
  expect lamps(tab) == (true, false)
  tab.click("Hold the gate")
  expect lamps(tab) == (false, false)
  tab.click("Release the gate")
  tab.click("Inject Database failover")
  tab.click("Let in 1,000")
  tab.type(limit_field, "70")
  expect verdict_shown(tab) == no_steady_pace
  expect lamps(tab) == (false, false)
  tab.type(limit_field, "69")
  expect verdict_shown(tab)
    == ["Shut: over the limit", "The projection peaks at 70%, and the limit is 69%."]
  expect lamps(tab) == (false, true) and tab.texts(css("label.limit strong")) == ["69%"]
  tab.click("Start over")
  tab.click("Discard it")
  enter_least(tab, "6,000")
  step(tab, 2)
  expect verdict_shown(tab) == at_the_limit and lamps(tab) == (false, false)
}

// Each shopper's load peaks at 4,359, so 2,000 of them make 87.2% of capacity.
test "a batch that takes the projection over the limit shuts the gate, until the limit is raised" {
  tab = open_console()
  tab.click("Let in 1,000")
  tab.click("Let in 1,000")
  expect verdict_shown(tab)
    == ["Shut: over the limit", "The projection peaks at 88%, and the limit is 85%."]
  step(tab, 3)
  expect figure(tab, "Browsing")[0] == "2,000" and figure(tab, "Admitting")[0] == "0/min"
  tab.type(limit_field, "100")
  expect verdict_shown(tab)[0].starts_with("Admitting") and tab.is_visible("Limit 100%")
}

// 1,750 shoppers peak at 76.3% of capacity. A stream of one more a tick would add 0.3% by then.
test "the gate is shut just over the limit, and trickles just under it" {
  tab = open_console()
  for batch in ["1,000", "250", "250", "250"] { tab.click("Let in {batch}") }
  tab.type(limit_field, "76")
  expect verdict_shown(tab)[0] == "Shut: over the limit"
  tab.type(limit_field, "77")
  expect verdict_shown(tab)[0] == "Admitting 12 a minute"
}

test "being over the limit outranks an empty line, and still lights the alarm of a held gate" {
  tab = open_console()
  tab.click("Let in Everyone")
  expect waiting(tab) == "0"
  expect verdict_shown(tab)
    == ["Shut: over the limit", "The projection peaks at 306%, and the limit is 85%."]
  tab.click("Hold the gate")
  expect verdict_shown(tab) == ["Held by you", "The console admits nobody until you release it."]
  expect lamps(tab) == (false, true)
}

test "the gate says when the whole line fits" {
  tab = open_console()
  tab.click("The Shout-out")
  tab.click("60×")
  tab.click("Open the doors")
  wait(7s)
  expect verdict_shown(tab)[0] == "Room for everyone"
  expect waiting(tab) == "85" and figure(tab, "Admitting")[0] == "510/min"
}

test "an empty line has room for everyone, and the gate is lit as open once someone comes" {
  trickle = Figures { ..diwali, at_door: 0, arrivals: [60], troubles: [] }
  tab = open_with_nights([("Trickle", trickle)])
  tab.click("Trickle")
  for (is_open, rate) in [(false, "0/min"), (true, "60/min")] {
    expect verdict_shown(tab) == ["Room for everyone", "The whole line fits under the limit."]
    expect lamps(tab) == (is_open, false) and figure(tab, "Admitting")[0] == rate
    step(tab, 1)
  }
}

test "a least rate shows only when it's above the console's pace, and each change is logged" {
  tab = open_console()
  for (typed, rate, reason) in [
    ("600", "882", as_paced),
    ("882", "882", as_paced),
    ("883", "888", as_asked),
    ("1,000", "1,002", as_asked),
  ] {
    enter_least(tab, typed)
    expect verdict_shown(tab) == ["Ready to admit {rate} a minute", reason]
  }

  expect log_lines(tab).size == 4
}

// Each shopper's load peaks at 4,359, so 1,949 who come in together just fit under 85%.
test "the gate says when the limit holds the rate below the least, or shuts it" {
  tab = open_console()
  enter_least(tab, "6,000")
  tab.click("Let in 1,000")
  expect verdict_shown(tab)
    == ["Admitting 5,694 a minute", "The limit has no room for the 6,000 that you asked for."]
  expect figure(tab, "Admitting")[0] == "5,694/min"
  tab.click("Let in 1,000")
  step(tab, 1)
  expect verdict_shown(tab)[0] == "Shut: over the limit" and figure(tab, "Browsing")[0] == "2,000"
}

test "an empty shop isn't said to be at the limit, until a least rate has filled it" {
  tab = open_with_nights([("Stall", stall)])
  tab.click("Stall")
  tab.type(limit_field, "50")
  step(tab, 6)
  expect waiting(tab) == "20" and verdict_shown(tab) == no_steady_pace
  enter_least(tab, "6,000")
  expect verdict_shown(tab)[0] == "Admitting 102 a minute"
  step(tab, 1)
  expect waiting(tab) == "3" and verdict_shown(tab) == at_the_limit
}

// Looks in every half minute, for when people wait and nobody is admitted, under the limit.
fn standstills(night: Night, limit: Limit, rate: LeastRate) -> List<Sale> {
  var sale = Sale(night), found = List<Sale>()
  _ = sale.make(:set_limit(limit), :engineer)
  _ = sale.make(:set_least_rate(rate), :engineer)
  while sale.now < 90 {
    sale.run_until(sale.now + 3)
    is_within_limit = sale.projection().all(load => load <= sale.limit_load())
    if is_within_limit and sale.allowance() == 0 and sale.can_let_in() { found.push(sale) }
  }

  found
}

test "whenever the line stands still, the gate says that there's no room only if one more won't fit" {
  set_time_limit(120s)
  night = each(Night.lanterns, :gremlins, night_of(troubled_diwali), night_of(stall))
  moments = [(50, 0), (85, 0), (100, 0), (50, 1), (85, 6000)].flat_map(
    ((limit, rate)) => standstills(night, Limit(limit), LeastRate(rate))
  )
  expect not moments.is_empty()
  for sale in moments {
    var tried = copy sale
    expect tried.make(:let_in(1), :engineer)
    one_fits = tried.projection().all(load => load <= sale.limit_load())
    tab = open_with_saved(json.encode(replay.script_of(sale)))
    expect verdict_shown(tab) == if one_fits { no_steady_pace } else { at_the_limit }

    // The advice works just when it's given.
    enter_least(tab, "5")
    expect verdict_shown(tab)[0].starts_with("Shut") == not one_fits
    tab.close()
  }
}
