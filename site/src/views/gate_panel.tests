import test_tabs
import ../helpers { enter_least, figure, next_ticket, open_console, step, verdict_shown, waiting }

with test_tabs

test "a held gate admits nobody, and then goes on with the next ticket" {
  tab = open_console()
  step(tab, 1)
  tab.click("Hold the gate")
  step(tab, 3)
  expect verdict_shown(tab)[0] == "Held by you"
  expect figure(tab, "Admitting") == ["0/min", "Next is ticket 148"]
  tab.click("Release the gate")
  step(tab, 1)
  expect verdict_shown(tab)[0] == "Admitting 882 a minute"
  expect next_ticket(tab) == "Next is ticket 295"
}

test "a held gate stays held under a least rate, and a batch is on top of it" {
  tab = open_console()
  enter_least(tab, "1,200")
  tab.click("Hold the gate")
  step(tab, 6)
  expect waiting(tab) == "8,647" and next_ticket(tab) == "Next is ticket 1"
  tab.click("Release the gate")
  tab.click("Let in 250")
  step(tab, 1)
  expect next_ticket(tab) == "Next is ticket 451"
}
