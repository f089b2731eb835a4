import ./helpers { diwali, troubled_diwali }

const typed = Draft {
  id: "a",
  name: " Diwali\t",
  at_door: "3,000",
  arrivals: "1,200\t900\r\n600  300\n",
  payments: " 4",
  buyers: "30",
  troubles: diwali.troubles,
}

fn problems(draft: Draft) -> List<Text> {
  Field.all.filter_map(field => "{field.name}: {try draft.problem(field, Shelf())}")
}

expect typed.night() == OwnNight { id: "a", name: "Diwali", figures: diwali }

fn with_bank_at(minute: figures.Minute) -> Draft {
  Draft { ..typed, troubles: typed.troubles + [Trouble { slowdown: :bank, minute }] }
}

test "each bad field is refused, with its reason" {
  crowd = "arrivals: The whole crowd, door included, must be 1 to 100,000."
  cases: List<(Draft, Text)> = [
    (Draft { ..typed, name: "   " }, "name: Give it a name of 1 to 30 characters."),
    (Draft { ..typed, name: "x".repeat(31) }, "name: Give it a name of 1 to 30 characters."),
    (Draft { ..typed, at_door: "100,001" }, "at_door: Enter a whole number from 0 to 100,000."),
    (
      Draft { ..typed, arrivals: "10,20" },
      "arrivals: “10,20” isn't a whole number from 0 to 20,000.",
    ),
    (
      Draft { ..typed, arrivals: "20001 0" },
      "arrivals: “20001” isn't a whole number from 0 to 20,000.",
    ),
    (Draft { ..typed, arrivals: "" }, "arrivals: Enter 1 to 30 numbers."),
    (
      Draft { ..typed, arrivals: "1 ".repeat(31) },
      "arrivals: Enter at most 30 numbers. There are 31.",
    ),
    (Draft { ..typed, payments: "0" }, "payments: Enter a whole number from 1 to 100."),
    (Draft { ..typed, payments: "2.5" }, "payments: Enter a whole number from 1 to 100."),
    (Draft { ..typed, buyers: "96" }, "buyers: Enter a whole number from 5 to 95."),
    (
      with_bank_at(12),
      "troubles: Slow bank is at 20:10 and 20:12. Two of one kind must be at least three minutes apart.",
    ),
    (Draft { ..typed, at_door: "0", arrivals: "0" }, "{crowd} It's 0."),
    (Draft { ..typed, at_door: "99,971", arrivals: "1" }, "{crowd} It's 100,001."),
  ]

  for (draft, reason) in cases { expect problems(draft) == [reason] and draft.night() is none }
  expect problems(Draft { ..typed, name: " lantern night " })
    == ["name: Another night has that name."]
}

test "a night at the very edge of a limit is taken" {
  draft = each(
    Draft { ..typed, name: "e\u{301}".repeat(30) },
    Draft { ..typed, at_door: "99,970", arrivals: "1" },
    Draft { ..typed, arrivals: "20,000" + " 0".repeat(29) },
    with_bank_at(13),
  )
  expect problems(draft).is_empty() and draft.night() is not none
}

test "the order of the troubles doesn't change the figures" {
  draft = Draft { ..typed, troubles: troubled_diwali.troubles.reversed() }
  expect draft.night()?.figures == troubled_diwali
}

test "a draft is refused just when it has a problem, and otherwise comes back unchanged for editing" (
  at_door: u16,
  arrivals: List<u16>,
  payments: u8,
  buyers: u8,
  troubles: List<Trouble>,
) {
  for draft in [
    Draft { ..typed, at_door: "{at_door}", arrivals: arrivals.map(it => "{it}").join("\n") },
    Draft { ..typed, payments: "{payments}", buyers: "{buyers}" },
    Draft { ..typed, troubles },
  ] {
    expect problems(draft).is_empty() == (draft.night() is not none)
    if draft.night() is some(night) { expect Draft.of_night(night).night() == night }
  }
}
