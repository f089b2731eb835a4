import ./helpers { diwali, stampede }

fn named(id: Str, name: Name) -> OwnNight { OwnNight { id, name, figures: diwali } }

fn shelf_of(count: Int) -> Shelf {
  var shelf = Shelf()
  for number in 1..=count { expect shelf.put(named("{number}", "Night {number}")) }
  shelf
}

fn ids(shelf: Shelf) -> Text { shelf.all().map(night => night.id).join("") }

test "six nights fit, and editing or deleting one leaves the others in their order" {
  var shelf = shelf_of(6)
  expect not shelf.put(named("7", "Night 7")) and shelf.put(named("3", "Holi"))
  shelf.delete("2")
  expect shelf.put(named("7", "Night 7")) and ids(shelf) == "134567"
}

test "a name must be unlike any other night's, but may be like its own" {
  var shelf = Shelf()
  expect shelf.put(named("a", "Fête"))
  expect not shelf.put(named("b", "FÊTE")) and not shelf.put(named("b", "the shout-OUT"))
  expect shelf.put(named("a", "FÊTE")) and shelf.put(named("b", "Fete"))
}

test "a best outlasts a worse result and a renaming, and no other change" {
  var shelf = shelf_of(2)
  played = named("1", "Night 1")
  for orders in [5, 9, 7] { shelf.note_result(played, orders) }
  expect shelf.put(named("1", "Holi")) and (shelf.best("1"), shelf.best("2")) == (9, none)

  figures = each(
    Figures { ..diwali, at_door: 1 },
    Figures { ..diwali, arrivals: [1] },
    Figures { ..diwali, payments_a_second: 8 },
    Figures { ..diwali, buyer_percent: 31 },
    Figures { ..diwali, troubles: [] },
  )
  expect shelf.put(OwnNight { ..played, figures }) and shelf.best("1") is none
  shelf.note_result(played, 9)
  expect shelf.best("1") is none
  expect shelf.put(played) and shelf.best("1") is none
}

test "a night stands as it was last saved, and Lantern Night stands in once it's gone" {
  var shelf = shelf_of(1)
  (played, edited) = (named("1", "Night 1"), OwnNight { id: "1", name: "Holi", figures: stampede })
  expect shelf.put(edited) and shelf.current(:own(played)) == :own(edited)
  shelf.delete("1")
  shelf.note_result(edited, 9)
  expect shelf == Shelf() and shelf.current(:own(played)) == :lanterns
  expect shelf.current(:gremlins) == :gremlins
}

test "a saved shelf reads back with its bests" {
  var shelf = shelf_of(6)
  shelf.note_result(named("4", "Night 4"), 0)
  expect read_saved(json.encode(shelf)) == shelf
  expect read_saved(each("nonsense", "[]", `{"nights":7}`)) is none
}

fn saved_night(name: Str) -> Text { "\{\"name\":\"{name}\",\"figures\":{json.encode(diwali)}}" }

test "a saved night that can't be read, or breaks a limit, is left out alone" {
  bad = each(
    Text("null"),
    `{"name":"Holi"}`,
    saved_night("Holi").replace(":4,", ":0,"),
    saved_night(""),
    saved_night(" Holi"),
    saved_night("x".repeat(31)),
    saved_night("GREMLINS"),
    saved_night("night 1"),
  )
  text = json.encode(shelf_of(2)).replace(`"2":`, "\"bad\":{bad},\"2\":")
  expect text.contains("bad") and read_saved(text) == shelf_of(2)
}

test "a seventh saved night is left out" {
  text = json.encode(shelf_of(6)).replace(`"1":`, "\"0\":{saved_night("Holi")},\"1\":")
  expect read_saved(text).map(shelf => ids(shelf)) == "012345"
}
