import test_tabs { BrowserTab, css, wait }
import ../helpers {
  diwali, figure, finish, limit_field, open_console, open_with_nights, step, store_nights,
  time_shown, waiting,
}

with test_tabs

fn describe(tab: BrowserTab, name: Str) {
  tab.click("New night")
  tab.type("Name", name)
  tab.type("At the door", "3,000")
  tab.type("Arrivals each minute", "1,200 900 600 300")
  tab.type("Payments a second", "4")
  tab.type("Buyers", "30")
  tab.click("Add trouble")
}

fn open_diwali() -> BrowserTab {
  tab = open_console()
  describe(tab, "Diwali")
  tab.click("Save")
  tab
}

fn change(tab: BrowserTab, night: Str, field: Str, text: Str) {
  tab.click("Edit {night}")
  tab.type(field, text)
  tab.click("Save")
}

fn delete(tab: BrowserTab, night: Str) {
  tab.click("Delete {night}")
  tab.click("Delete")
}

fn listed(tab: BrowserTab) -> List<Text> { tab.texts(css(".own :is(strong, .best)")) }

// The orders of this rehearsal, and of the console on its own.
fn finish_beside_console(tab: BrowserTab) -> List<Text> {
  _ = finish(tab)
  wait(30ms)
  tab.texts(css(".run strong"))[..2]
}

test "a night is previewed as it's typed, and saving chooses it" {
  set_time_limit(120s)
  tab = open_console()
  describe(tab, "Diwali")
  expect tab.texts(css(".crowd strong")) == ["13,800"] and tab.count(css(".minutes i")) == 30
  expect [1, 2, 30].map(bar => tab.attribute(css(".minutes i:nth-child({bar})"), "style") else "")
    == ["height: 100%;", "height: 75%;", "height: 25%;"]
  tab.click("Save")
  expect tab.is_checked("Diwali") and waiting(tab) == "3,000"
  expect tab.is_visible("Ready to admit 366 a minute")
  step(tab, 1)
  expect waiting(tab) == "3,139" and finish(tab) == "3,666"
  expect figure(tab, "Waiting") == ["124", "804 gave up"]
  wait(1s)
  expect tab.texts(css(".run:last-child p")) == ["2,813 ordered", "1,328 failed"]
  expect tab.has_text(css(".savings tbody tr", showing: "Review videos"), "+235")
}

test "a best outlasts a renaming, but not a change of figures" {
  set_time_limit(120s)
  tab = open_diwali()
  tab.type(limit_field, "90")
  step(tab, 66)
  tab.reload()
  expect tab.is_visible("Diwali · closes in 19m")
  expect tab.texts(css("li.active :is(strong, button, .trouble)"))
    == ["Slow bank · 2m left", "Tonight's trouble"]
  expect finish_beside_console(tab) == ["3,747", "3,666"]
  tab.click("Rehearse again")
  expect listed(tab) == ["Diwali", "Best 3,747"]
  change(tab, "Diwali", "Name", "Diwali 2027")
  expect listed(tab) == ["Diwali 2027", "Best 3,747"]
  change(tab, "Diwali 2027", "Payments a second", "8")
  expect listed(tab) == ["Diwali 2027"] and finish(tab) == "4,122"
}

test "troubles can be added up to six, changed and removed" {
  set_time_limit(120s)
  tab = open_diwali()
  tab.click("Edit Diwali")
  for _ in 0..5 { tab.click("Add trouble") }
  expect not tab.is_visible("Add trouble")
  tab.type("Kind of trouble 3", "Cold cache")
  tab.type("Time of trouble 3", "20:00")
  tab.type("Kind of trouble 4", "Database failover")
  tab.type("Time of trouble 6", "20:13")
  tab.click("Remove trouble 5")
  tab.click("Remove trouble 2")
  tab.click("Save")
  expect finish(tab) == "3,242"
}

test "a bad field says why beside it, and nothing is saved or lost" {
  set_time_limit(120s)
  tab = open_diwali()
  before = (tab.screen(), tab.stored(:local, "own-nights"))
  for (field, label, text) in [
    (Field.name, "Name", " lantern night "),
    (:at_door, "At the door", "100,001"),
    (:arrivals, "Arrivals each minute", "10,20"),
    (:payments, "Payments a second", "2.5"),
    (:buyers, "Buyers", "96"),
  ] {
    change(tab, "Diwali", label, text)
    expect tab.count(css(".problem")) == 1
      and tab.is_visible(css("[data-field={field.name}] .problem"))
    expect tab.is_focused(label) and tab.value(label) == text
    tab.click("Cancel")
  }

  tab.click("Edit Diwali")
  tab.click("Add trouble")
  tab.type("Time of trouble 2", "20:12")
  tab.click("Save")
  expect tab.has_text(css("[data-field=troubles] .problem"), "Slow bank is at 20:10 and 20:12.")
  tab.click("Cancel")
  expect (tab.screen(), tab.stored(:local, "own-nights")) == before
}

test "no key of the page is heard while the form is open" {
  set_time_limit(120s)
  tab = open_console()
  describe(tab, "Diwali")
  for control in ["Name", "Arrivals each minute", "Add trouble", "Remove trouble 2"] {
    tab.click(control)
    for key in ["s", "p", "h", "?"] { tab.press(key) }
  }

  tab.click("Cancel")
  expect tab.is_visible("Lantern Night · about to open") and tab.count(css(".log li, .help")) == 0
}

test "a rehearsal keeps its figures, whether another tab edits or deletes its night" {
  set_time_limit(120s)
  is_deleted = each(false, true)
  first = open_diwali()
  step(first, 30)
  second = open_console()
  second.click("Start over")
  second.click("Discard it")
  if is_deleted {
    delete(second, "Diwali")
  } else {
    change(second, "Diwali", "Payments a second", "8")
  }

  first.reload()
  first.click("Go back a minute")
  expect time_shown(first) == "20:04:00" and finish_beside_console(first) == ["3,666", "3,666"]
  first.click("Rehearse again")
  if is_deleted {
    expect listed(first).is_empty() and first.is_checked("Lantern Night")
  } else {
    expect listed(first) == ["Diwali"] and finish(first) == "4,122"
  }
}

test "a seventh night can't be made until one is deleted, and a bad one is left out" {
  set_time_limit(120s)
  odd_one = figures.Figures { ..diwali, payments_a_second: 77 }
  tab = open_with_nights([
    ("A", diwali),
    ("B", odd_one),
    ("C", diwali),
    ("D", diwali),
    ("E", diwali),
  ])
  describe(tab, "F")
  tab.click("Save")
  expect tab.is_disabled("New night") and tab.is_visible(wording.shelf_is_full)
  delete(tab, "F")
  expect tab.is_checked("Lantern Night") and not tab.is_disabled("New night")
  expect not tab.is_visible(wording.shelf_is_full)
  tab.store(:local, "own-nights", (tab.stored(:local, "own-nights") else "").replace(":77", ":0"))
  tab.reload()
  expect listed(tab) == ["A", "C", "D", "E"]
}

test "two open forms can't take the same name, or the same last place" {
  set_time_limit(120s)
  first =
    open_with_nights([("A", diwali), ("B", diwali), ("C", diwali), ("D", diwali), ("E", diwali)])
  second = open_console()
  describe(first, "Holi")
  describe(second, "holi")
  first.click("Save")
  second.click("Save")
  expect second.is_visible("Another night has that name.")
  second.type("Name", "Eid")
  second.click("Save")
  expect second.texts(css(".problem")) == [wording.shelf_is_full]
  delete(first, "A")
  second.click("Save")
  expect listed(first) == ["B", "C", "D", "E", "Holi", "Eid"] and first.is_checked("Holi")
}

test "saving a night that another tab has just deleted brings it back" {
  tab = open_diwali()
  tab.click("Edit Diwali")
  store_nights(tab, [])
  tab.click("Save")
  expect listed(tab) == ["Diwali"] and tab.is_checked("Diwali")
}

test "when two tabs edit one night, the last Save wins whole" {
  first = open_diwali()
  second = open_console()
  first.click("Edit Diwali")
  change(second, "Diwali", "Payments a second", "8")
  first.type("Name", "Holi")
  first.click("Save")
  second.click("Edit Holi")
  expect second.value("Payments a second") == "4"
}

test "a blank cell in pasted arrivals is skipped" {
  tab = open_diwali()
  change(tab, "Diwali", "Arrivals each minute", "100\t\t300")
  tab.click("Edit Diwali")
  expect tab.value("Arrivals each minute") == "100 300"
}

test "a night that the browser can't keep can still be rehearsed, and the page says so" {
  tab = open_console()
  tab.set_storage_full(true)
  describe(tab, "Diwali")
  tab.click("Save")
  expect tab.is_checked("Diwali") and tab.count(css("[role=alert]")) == 1
}

test "each field's hint gives its limits" {
  tab = open_console()
  tab.click("New night")
  expect tab.texts(css("[data-field] small")) == [
    "Up to 30 characters, and unlike any other night's.",
    "Shoppers already waiting at 20:00, from 0 to 100,000.",
    "1 to 30 numbers from 0 to 20,000, with spaces between them, or pasted from a spreadsheet. The last repeats until closing.",
    "Checkout's capacity, from 1 to 100, with every feature on, no slowdown and nobody browsing. The three nights have 15.625.",
    "The percentage of shoppers who buy with every feature on, from 5 to 95. The three nights have 63.3%.",
    "Up to six slowdowns, which last three minutes each and can't be ended. Two of one kind must be at least three minutes apart.",
  ]
  expect tab.texts(css(".crowd small span")) == ["20:00", "20:30"]
  expect wording.shelf_is_full
    == "The browser keeps six nights of your own. Delete one to make another."
}
