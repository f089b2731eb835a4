import test_tabs { BrowserTab, css, wait }
import ../helpers { figure, open_console, play, step }
import ../sale { Sale }

with test_tabs

// The red of the picture at a point, whose x and y run from 0 to 1.
fn red_at(tab: BrowserTab, x: F64, y: F64) -> Int {
  box = tab.bounding_box(css("canvas"))
  tab.color_at(css("canvas"), box.width * x, box.height * y).r
}

test "the picture bars a held gate, and lights a lamp for each tenth of the load" {
  tab = open_console()
  tab.resize(1440, 900)
  tab.click("Let in 1,000")
  tab.click("Let in 250")
  step(tab, 2)
  expect red_at(tab, 0.25, 0.61) == 0x4f
  tab.click("Hold the gate")
  expect red_at(tab, 0.25, 0.61) == 0xff

  // Some 1,400 shoppers are browsing, which is 11% of capacity.
  expect [0.82, 0.75, 0.68].map(y => red_at(tab, 0.762, y)) == [0xff, 0xff, 0x2f]
}

test "the page fits a phone before, during and after a sale" {
  set_time_limit(120s)
  tab = open_console()
  tab.resize(360, 740)
  for button in ["Step ten seconds", "Skip to the end", "Rehearse again"] {
    tab.click(button)
    wait(1s)
    expect not tab.overflows_horizontally(css("html"))
  }
}

test "in an overload, each figure is the one that its name says" {
  tab = open_console()
  var sale = Sale(:lanterns)
  tab.click("The console may switch them")
  _ = sale.make(:use_autopilot(false), :engineer)
  step(tab, 24)
  play(edit sale, 24)
  tab.click("Let in 1,000")
  _ = sale.make(:let_in(1000), :engineer)
  tab.click("Inject Database failover")
  _ = sale.make(:slow(:failover, true), :engineer)
  step(tab, 14)
  play(edit sale, 14)

  (line, shop) = (sale.line, sale.shop)
  expect line.gave_up > 0 and shop.paying.size > 0 and shop.failed > shop.paying.size
  expect figure(tab, "Waiting")[1] == "Longest wait 6m 20s · {line.gave_up} gave up"
  expect figure(tab, "Browsing")[1] == "{shop.just_looked.with_commas()} left without buying"
  expect figure(tab, "Checkout load")[1] == "{shop.paying.size} stuck paying"
  expect figure(tab, "Orders")[1] == "{shop.failed.with_commas()} payments failed"
}
