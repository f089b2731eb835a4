import test_tabs { BrowserTab, css, wait }
import ../helpers { open_console, step }

with test_tabs

// The red of the picture at a point, whose x and y run from 0 to 1.
fn red_at(tab: BrowserTab, x: F64, y: F64) -> Int {
  box = tab.bounding_box(css("canvas"))
  tab.color_at(css("canvas"), box.width * x, box.height * y).r
}

test "the picture bars a held gate, and lights a lamp for each tenth of the load" {
  tab = open_console()
  tab.resize(1440, 900)
  tab.click("Let in 1,000")
  tab.click("Let in 250")
  step(tab, 2)
  expect red_at(tab, 0.25, 0.61) == 0x4f
  tab.click("Hold the gate")
  expect red_at(tab, 0.25, 0.61) == 0xff

  // Some 1,400 shoppers are browsing, which is 11% of capacity.
  expect [0.82, 0.75, 0.68].map(y => red_at(tab, 0.762, y)) == [0xff, 0xff, 0x2f]
}

test "the page fits a phone before, during and after a sale" {
  set_time_limit(120s)
  tab = open_console()
  tab.resize(360, 740)
  for button in ["Step ten seconds", "Skip to the end", "Rehearse again"] {
    tab.click(button)
    wait(1s)
    expect not tab.overflows_horizontally(css("html"))
  }
}
