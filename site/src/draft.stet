// A night as it's typed in the form, and what's wrong with it.
import unicode
import ./clock { sale_minutes, ticks_a_minute }
import ./figures {
  Arrival, Arrivals, AtDoor, BuyerPercent, Figures, Payments, Trouble, Troubles, crowd_of,
  max_crowd,
}
import ./nights { Name, OwnNight, longest_name }
import ./numbers { read_whole_number }
import ./shelf { Shelf }
import ./wording { describe_whole_number }

pub data Draft {
  id: Text,
  name: Text = "",
  at_door: Text = "",
  arrivals: Text = "",
  payments: Text = "",
  buyers: Text = "",
  troubles: List<Trouble> = [],
}

pub type Field = name | at_door | arrivals | payments | buyers | troubles

pub fn Draft.of_night(night: OwnNight) -> Draft {
  Draft {
    id: night.id,
    name: night.name,
    at_door: night.figures.at_door.with_commas(),
    arrivals: night.figures.arrivals.map(count => count.with_commas()).join(" "),
    payments: "{night.figures.payments_a_second}",
    buyers: "{night.figures.buyer_percent}",
    troubles: night.figures.troubles,
  }
}

fn arrival(word: Str) -> Arrival? { Arrival.of(try read_whole_number(word)) }

fn Draft.read_name(self) -> Name? { Name.of(unicode.trim(@name)) }

fn Draft.read_at_door(self) -> AtDoor? { AtDoor.of(try read_whole_number(@at_door)) }

fn Draft.read_payments(self) -> Payments? { Payments.of(try read_whole_number(@payments)) }

fn Draft.read_buyers(self) -> BuyerPercent? { BuyerPercent.of(try read_whole_number(@buyers)) }

pub fn Draft.read_arrivals(self) -> Arrivals? {
  var counts = List<Arrival>()
  for word in @arrivals.words() { counts.push(try arrival(word)) }
  Arrivals.of(counts)
}

// The whole crowd, even if that's too small or too large.
pub fn Draft.crowd(self) -> Int? { crowd_of(try @read_at_door(), try @read_arrivals()) }

// The night that this describes, if it's within the limits. Its name may still be taken.
pub fn Draft.night(self) -> OwnNight? {
  if not 1 <= (try @crowd()) <= max_crowd { return none }
  described = Figures {
    at_door: try @read_at_door(),
    arrivals: try @read_arrivals(),
    payments_a_second: try @read_payments(),
    buyer_percent: try @read_buyers(),
    // The same troubles in another order are the same figures, and keep their best.
    troubles: try Troubles.of(@troubles.sorted_by(it => (it.minute, Int(it.slowdown)))),
  }

  OwnNight { id: @id, name: try @read_name(), figures: described }
}

pub fn Draft.problem(self, field: Field, others: Shelf) -> Text? {
  match field {
    :name if @read_name() is none => "Give it a name of 1 to {longest_name} characters."
    :name if others.is_taken(@name, @id) => "Another night has that name."
    :at_door if @read_at_door() is none => "Enter {describe_whole_number(0, max_crowd)}."
    :arrivals => @arrivals_problem()
    :payments if @read_payments() is none =>
      "Enter {describe_whole_number(figures.min_payments, figures.max_payments)}."
    :buyers if @read_buyers() is none =>
      "Enter {describe_whole_number(figures.min_buyers, figures.max_buyers)}."
    :troubles => @troubles_problem()
    else => none
  }
}

fn Draft.arrivals_problem(self) -> Text? {
  words = @arrivals.words().list()
  if words.first_where(word => arrival(word) is none) is some(word) {
    return "“{word}” isn't {describe_whole_number(0, figures.max_arrivals)}."
  }

  if words.is_empty() { return "Enter 1 to {sale_minutes} numbers." }
  if words.size > sale_minutes {
    return "Enter at most {sale_minutes} numbers. There are {words.size}."
  }

  crowd = try @crowd()
  if 1 <= crowd <= max_crowd { return none }
  "The whole crowd, door included, must be 1 to {max_crowd.with_commas()}. It's {crowd.with_commas()}."
}

fn Draft.troubles_problem(self) -> Text? {
  if @troubles.size > figures.max_troubles {
    return "A night has at most {figures.max_troubles} troubles."
  }

  for place, trouble in @troubles {
    other = @troubles[..place].first_where(it => it.clashes_with(trouble)) else continue
    times =
      [other, trouble].map(it => clock.hour_and_minute(it.minute * ticks_a_minute)).join(" and ")
    return "{trouble.slowdown.label} is at {times}. {wording.troubles_must_be_apart}"
  }

  none
}
