import test_tabs { css }
import ./helpers { finish, open_console }

with test_tabs

test "each night keeps its best result, through a worse one and a reload" {
  tab = open_console()
  expect tab.count(css(".best")) == 0
  tab.click("Gremlins")
  tab.click("Skip to the end")
  tab.click("Rehearse again")
  tab.click("Hold the gate")
  tab.click("Skip to the end")
  tab.reload()
  tab.click("Rehearse again")
  expect tab.texts(css("label:has(.best) strong")) == ["Gremlins"]
  expect tab.texts(css(".best")) == ["Best 14,496"]
}

test "a better result replaces a night's best" {
  set_time_limit(120s)
  tab = open_console()
  tab.click("Hold the gate")
  tab.click("Skip to the end")
  tab.click("Rehearse again")
  expect tab.texts(css(".best")) == ["Best 0"]
  tab.click("Skip to the end")
  tab.click("Rehearse again")
  expect tab.texts(css(".best")) == ["Best 18,193"]
}

const saved_records = `{"orders_by_night":{"shout_out":18372,"gremlins":9}}`
const saved_shelf = `{"nights":{"h":{"name":"Holi","figures":{"at_door":2000,"arrivals":[600,300],"payments_a_second":5,"buyer_percent":40,"troubles":[{"slowdown":"cache","minute":5}]},"best":4000}}}`

test "saved bests open, and a new one changes just its own number in storage" {
  set_time_limit(120s)
  (night, orders, records, shelf) = each(
    ("Holi", "4,397", Text(saved_records), saved_shelf.replace("4000", "4397")),
    ("Gremlins", "14,496", saved_records.replace(":9", ":14496"), Text(saved_shelf)),
  )
  tab = open_console()
  tab.store(:local, "records", saved_records)
  tab.store(:local, "own-nights", saved_shelf)
  tab.reload()
  expect tab.texts(css(".best")) == ["Best 18,372", "Best 9", "Best 4,000"]
  expect tab.texts(css(".own :is(strong, small)")) == ["Holi", "A crowd of 11,300"]
  tab.click(night)
  expect finish(tab) == orders
  expect tab.stored(:local, "records") == records and tab.stored(:local, "own-nights") == shelf
}
