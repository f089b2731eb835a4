import test_tabs { BrowserTab, css, wait }
import ../helpers {
  Twins, figure, has_class, limit_field, next_ticket, open_console, open_twins, percent_text, play,
  step,
}

with test_tabs

// The red of the picture at a point, whose x and y run from 0 to 1.
fn red_at(tab: BrowserTab, x: F64, y: F64) -> Int {
  box = tab.bounding_box(css("canvas"))
  tab.color_at(css("canvas"), box.width * x, box.height * y).r
}

test "the picture bars a held gate, and lights a lamp for each tenth of the load" {
  tab = open_console()
  tab.resize(1440, 900)
  tab.click("Let in 1,000")
  tab.click("Let in 250")
  step(tab, 2)
  expect red_at(tab, 0.25, 0.61) == 0x4f
  tab.click("Hold the gate")
  expect red_at(tab, 0.25, 0.61) == 0xff

  // Some 1,400 shoppers are browsing, which is 11% of capacity.
  expect [0.82, 0.75, 0.68].map(y => red_at(tab, 0.762, y)) == [0xff, 0xff, 0x2f]
}

test "the page fits a phone before, during and after a sale" {
  set_time_limit(120s)
  tab = open_console()
  tab.resize(360, 740)
  for button in ["Step ten seconds", "Skip to the end", "Rehearse again"] {
    tab.click(button)
    wait(1s)
    expect not tab.overflows_horizontally(css("html"))
  }
}

test "in an overload, each figure is the one that its name says" {
  var twins = open_twins()
  twins.click("The console may switch them", :use_autopilot(false))
  twins.step(24)
  twins.click("Let in 1,000", :let_in(1000))
  twins.click("Inject Database failover", :slow(:failover, true))
  twins.step(14)

  (tab, line, shop) = (twins.tab, twins.sale.line, twins.sale.shop)
  expect line.gave_up > 0 and shop.paying.size > 0 and shop.failed > shop.paying.size
  expect figure(tab, "Waiting")[1] == "Longest wait 6m 20s · {line.gave_up} gave up"
  expect figure(tab, "Browsing")[1] == "{shop.just_looked.with_commas()} left without buying"
  expect figure(tab, "Checkout load")[1] == "{shop.paying.size} stuck paying"
  expect figure(tab, "Orders")[1] == "{shop.failed.with_commas()} payments failed"
}

fn expect_figures(twins: Twins) {
  (tab, sale) = (twins.tab, twins.sale)
  (line, shop) = (sale.line, sale.shop)
  load = if sale.is_over() { 0 } else { sale.history[sale.now - 1].activity.load }
  expect tab.texts(css(".figures .value")) == [
    line.waiting.size.with_commas(),
    "{(sale.allowance() * 6).with_commas()}/min",
    shop.browsing.size.with_commas(),
    percent_text(load),
    shop.orders.with_commas(),
  ]

  expect has_class(tab, "[data-figure='Checkout load'] .note", "danger") == (load > 10_000_000)
  expect has_class(tab, "[data-figure=Orders] .note", "danger") == (shop.failed > 0)
}

test "the figures follow every tick into an overload and out of it" {
  set_time_limit(120s)
  var twins = open_twins()
  twins.click("The console may switch them", :use_autopilot(false))
  twins.step(24)
  twins.click("Inject Slow bank", :slow(:bank, true))
  for _ in 0..24 {
    twins.step(1)
    expect_figures(twins)
  }

  expect twins.tab.is_visible("A dot is 5 shoppers. A lantern is 100 orders.")

  // By now some have given up, so the next ticket isn't just one more than the number let in.
  line = twins.sale.line
  expect twins.sale.shop.failed > 0 and twins.sale.shop.paying.is_empty()
  expect line.waiting[0].ticket > line.admitted + 1
  expect next_ticket(twins.tab) == "Next is ticket {line.waiting[0].ticket.with_commas()}"
}

test "after closing there's no wait and no next ticket, and at the end there's no load" {
  set_time_limit(120s)
  var twins = open_twins()
  twins.tab.click("Skip to the end")
  twins.tab.click("Go back a minute")
  play(edit twins.sale, 204)
  expect twins.tab.is_visible("Lantern Night · closed, last orders")
  expect figure(twins.tab, "Waiting") == ["35", "3,043 gave up"]
  expect figure(twins.tab, "Admitting") == ["0/min", "The doors are closed"]
  expect twins.tab.is_disabled(limit_field)
  while not twins.sale.is_over() {
    twins.step(1)
    expect_figures(twins)
  }

  expect twins.sale.history[209].activity.load > 0
}

test "an empty line has no wait and no next ticket" {
  tab = open_console()
  step(tab, 2)
  tab.click("Let in Everyone")
  expect figure(tab, "Waiting") == ["0", "Longest wait 0s · 0 gave up"]
  expect figure(tab, "Admitting") == ["0/min", "Nobody is in line"]
}
