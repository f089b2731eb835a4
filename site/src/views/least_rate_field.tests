import test_tabs { BrowserTab, css, wait }
import ../figures { Figures }
import ../helpers {
  as_asked, enter_least, figure, finish, least_field, limit_field, log_lines, next_ticket,
  open_console, open_with_nights, saving_shown, stall, step, time_shown, verdict_shown, waiting,
}

with test_tabs

fn refusals(tab: BrowserTab) -> List<Text> { tab.texts(css(".least [role=alert]")) }

test "a least rate is shown, logged once and admitted" {
  tab = open_console()
  expect tab.value(least_field) == "0"
  enter_least(tab, "1,200")
  expect verdict_shown(tab) == ["Ready to admit 1,200 a minute", as_asked]
  enter_least(tab, "1200")
  expect log_lines(tab) == ["You set the least rate to 1,200 a minute."]
  step(tab, 6)
  expect waiting(tab) == "7,447"
  expect figure(tab, "Admitting") == ["1,200/min", "Next is ticket 1,201"]
}

test "the running clock leaves a half-typed rate alone, and leaving the field enters it" {
  tab = open_console()
  tab.click("Open the doors")
  tab.type(least_field, "120")
  wait(900ms)
  expect tab.value(least_field) == "120" and log_lines(tab).is_empty()
  tab.press("0")
  tab.press("tab")
  expect verdict_shown(tab) == ["Admitting 1,200 a minute", as_asked]
  expect tab.texts(css(".log time")) == ["20:00:20"]
}

test "typing a least rate sets off none of the page's keys" {
  tab = open_console()
  step(tab, 1)
  for key in ["p", "s", "b", "h", "?"] { tab.press_in(least_field, key) }
  wait(2s)
  expect time_shown(tab) == "20:00:10" and log_lines(tab).is_empty()
  expect tab.count(css(".help")) == 0
}

test "anything but a whole number up to 6,000 is refused, until it's corrected" {
  tab = open_console()
  enter_least(tab, "1,200")
  for typed in ["6,001", "-1", "2.5", "12,00", "ps", "", "9".repeat(30)] {
    enter_least(tab, typed)
    expect refusals(tab) == ["Enter a whole number from 0 to 6,000. It's still 1,200."]
    expect verdict_shown(tab)[0] == "Ready to admit 1,200 a minute"
    expect log_lines(tab).size == 1 and time_shown(tab) == "20:00:00"
    enter_least(tab, "1200")
    expect refusals(tab).is_empty() and tab.value(least_field) == "1,200"
  }
}

test "a refusal goes with its sale, and the field shows the setting once the doors close" {
  set_time_limit(120s)
  tab = open_console()
  enter_least(tab, "600")
  enter_least(tab, "x")
  tab.click("Gremlins")
  expect refusals(tab).is_empty() and tab.value(least_field) == "600"
  tab.click("60×")
  tab.click("Open the doors")
  enter_least(tab, "x")
  tab.type(least_field, "900")
  wait(31s)
  expect verdict_shown(tab)[0] == "Closed for the night" and tab.is_disabled(least_field)
  expect refusals(tab).is_empty() and tab.value(least_field) == "600"
}

test "the least rate fits a phone, and its refusal doesn't move the buttons below it" {
  tab = open_console()
  tab.resize(each(320, 390), 740)
  height = tab.bounding_box(css(".panel.gate")).height
  enter_least(tab, "6,001")
  expect refusals(tab).size == 1 and tab.bounding_box(css(".panel.gate")).height == height
  for part in ["html", ".panel.gate"] { expect not tab.overflows_horizontally(css(part)) }
}

test "a least rate of 1 moves the line of the smallest checkout" {
  (typed, title, left) =
    each(("0", "Shut: no steady pace", "20"), ("1", "Ready to admit 6 a minute", "14"))
  tab = open_with_nights([("Stall", stall)])
  tab.click("Stall")
  tab.type(limit_field, "50")
  enter_least(tab, typed)
  expect verdict_shown(tab)[0] == title
  step(tab, 6)
  expect waiting(tab) == left
}

test "a least rate admits the whole of a shorter line" {
  (typed, title, left) =
    each(("6,000", "Room for everyone", "0"), ("0", "Ready to admit 936 a minute", "344"))
  fair = Figures {
    at_door: 500,
    arrivals: [0],
    payments_a_second: 16,
    buyer_percent: 60,
    troubles: [],
  }

  tab = open_with_nights([("Fair", fair)])
  tab.click("Fair")
  enter_least(tab, typed)
  expect verdict_shown(tab)[0] == title
  step(tab, 1)
  expect waiting(tab) == left
}

test "each least rate is kept at its own time, through a reload, going back and another night" {
  tab = open_console()
  enter_least(tab, "1,000")
  step(tab, 6)
  enter_least(tab, "1,200")
  step(tab, 3)
  tab.reload()
  expect tab.value(least_field) == "1,200" and next_ticket(tab) == "Next is ticket 1,603"
  tab.click("Go back a minute")
  expect tab.value(least_field) == "1,000" and next_ticket(tab) == "Next is ticket 502"
  tab.click("Go back a minute")
  tab.click("Gremlins")
  expect tab.value(least_field) == "1,000"
  expect verdict_shown(tab) == ["Ready to admit 1,002 a minute", as_asked]
}

test "starting over puts the least rate back to 0" {
  tab = open_console()
  enter_least(tab, "1,200")
  step(tab, 1)
  tab.click("Start over")
  tab.click("Discard it")
  expect tab.value(least_field) == "0" and verdict_shown(tab)[0] == "Ready to admit 882 a minute"
}

test "a least rate counts in the debrief's savings but not its rivals, until starting over" {
  set_time_limit(120s)
  tab = open_console()
  enter_least(tab, "1,200")
  step(tab, 6)
  enter_least(tab, "0")
  expect finish(tab) == "18,304"
  wait(1s)
  expect tab.texts(css(".run strong")) == ["18,304", "18,193", "11,827"]
  expect saving_shown(tab, "Gift wrap") == ("+1,086", "+18")
  expect saving_shown(tab, "Review videos") == ("+451", "0")
  tab.click("Rehearse again")
  expect tab.value(least_field) == "0" and verdict_shown(tab)[0] == "Ready to admit 882 a minute"
}
