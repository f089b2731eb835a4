import test_tabs { BrowserTab, css }
import ./figures { Figures }
import ./helpers {
  diwali, figure, finish, limit_field, open_console, open_with_nights, stampede, step, store_nights,
  time_shown, troubled_diwali, waiting,
}

with test_tabs

fn open_on(figures: Figures) -> BrowserTab {
  tab = open_with_nights([("Diwali", figures)])
  tab.click("Diwali")
  tab
}

test "trouble at 20:00 is under way before the first step, and stays with its own night" {
  set_time_limit(120s)
  tab = open_on(troubled_diwali)
  expect tab.texts(css("li.active :is(strong, button, .trouble)"))
    == ["Cold cache · 3m left", "Tonight's trouble"]
  expect tab.is_visible("Ready to admit 222 a minute")
  tab.click("Skip to the end")
  expect figure(tab, "Orders") == ["3,242", "39 payments failed"]
  tab.click("Rehearse again")
  tab.click("Lantern Night")
  expect tab.count(css("li.active, .log li")) == 0 and finish(tab) == "18,193"
}

test "a trickle joins by sixths, and all of it is accounted for" {
  set_time_limit(120s)
  tab = open_on(Figures {
    at_door: 0,
    arrivals: [10],
    payments_a_second: 1,
    buyer_percent: 95,
    troubles: [],
  })

  expect finish(tab) == "286" and tab.is_visible("Where all 300 went")
  expect tab.is_visible("A dot is 1 shopper. A lantern is 10 orders.")
  tab.click("Rehearse again")
  tab.click("Hold the gate")
  for count in ["1", "3", "5", "6", "8", "10"] {
    step(tab, 1)
    expect waiting(tab) == count
  }
}

test "Everyone lets in the largest crowd, also after a reload" {
  set_time_limit(120s)
  tab = open_on(stampede)
  tab.click("Let in Everyone")
  expect waiting(tab) == "0"
  tab.reload()
  expect waiting(tab) == "0" and finish(tab) == "12,839"
  expect tab.is_visible("A dot is 20 shoppers. A lantern is 250 orders.")
}

// One shopper's load peaks at 0.587 * 800 + 0.096 * 0.3 * 64,000 = 2,313, and capacity is
// 2,560,000. Gift wrap is 6,000 * 0.3 of a visit's 33,500.
test "every percentage is of the night's own capacity and buyers" {
  tab = open_on(diwali)
  expect tab.texts(css(".supposed")) == ["If 3,000 came in now: 272%"]
  expect tab.texts(css("[data-feature=gift_wrap] small")) == ["5% of load · 1% of sales"]
  tab.click("Let in 1,000")
  expect tab.is_visible("The projection peaks at 91%, and the limit is 85%.")
  expect tab.texts(css(".peak")) == ["Projected to peak at 91% in 2m 50s"]
  step(tab, 1)
  expect figure(tab, "Checkout load")[0] == "32%"
  tab.hover(css(".bar:first-child"))
  expect tab.texts(css(".reading")) == ["20:00:10 · 32%"]
}

test "before the doors open, a tab follows its night and keeps its settings" {
  tab = open_on(diwali)
  tab.type(limit_field, "90")
  store_nights(tab, [("Holi", Figures { ..diwali, at_door: 5 })])
  expect tab.is_checked("Holi") and waiting(tab) == "5"
  store_nights(tab, [])
  expect tab.is_checked("Lantern Night") and tab.is_visible("Limit 90%")
}

test "a batch that's pointed at is still previewed when its night changes" {
  tab = open_on(diwali)
  tab.hover("Let in 250")
  store_nights(tab, [("Diwali", Figures { ..diwali, at_door: 500 })])
  expect waiting(tab) == "500" and tab.texts(css(".supposed")) == ["If 250 came in now: 23%"]
}

test "a rehearsal keeps its figures until it's back before the doors opened" {
  tab = open_on(diwali)
  step(tab, 7)
  store_nights(tab, [("Diwali", Figures { ..diwali, at_door: 5 })])
  tab.reload()
  tab.click("Go back a minute")
  expect time_shown(tab) == "20:00:10" and waiting(tab) == "3,139"
  tab.click("Go back a minute")
  expect tab.is_checked("Diwali") and waiting(tab) == "5"
}

test "a saved rehearsal of a night outside the limits isn't played" {
  tab = open_on(diwali)
  step(tab, 1)
  script = tab.stored(:local, "latest-rehearsal") else ""
  tab.store(:local, "latest-rehearsal", script.replace(`"buyer_percent":30`, `"buyer_percent":96`))
  expect open_console().is_visible("Lantern Night · about to open")
}

test "deleting asks first" {
  tab = open_on(diwali)
  tab.click("Delete Diwali")
  tab.click("Cancel")
  expect tab.texts(css(".own :is(strong, small)")) == ["Diwali", "A crowd of 13,800"]
  tab.click("Delete Diwali")
  tab.click("Delete")
  expect tab.count(css(".own")) == 0 and tab.is_checked("Lantern Night")
}

// Diwali's checkout carries 76 visits a tick to the usual 182, so its strip is full at 167.
test "the admissions strip is scaled to the night's checkout" {
  tab = open_on(diwali)
  step(tab, 1)
  expect tab.attribute(css(".axis > :first-child i"), "style") == "height: 36.5%;"
}

test "a full list, the longest name and the form fit a phone" {
  set_time_limit(120s)
  name = "W".repeat(30)
  tab = open_with_nights([
    ("A", diwali),
    ("B", diwali),
    ("C", diwali),
    ("D", diwali),
    ("E", diwali),
    (name, troubled_diwali),
  ])
  tab.resize(360, 740)
  tab.click(name)
  for part in ["html", ".nights", ".clock p"] { expect not tab.overflows_horizontally(css(part)) }
  tab.click("Edit {name}")
  expect not tab.overflows_horizontally(css(".night-form"))
}
