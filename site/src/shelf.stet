// The engineer's own nights, and the best result on each.
import json { Json }
import unicode
import ./figures { Figures }
import ./nights { Name, Night, OwnNight }

pub const max_nights = 6

// An own night as the browser's storage has it, where its id is the key. A best is saved with its
// night, so that one write changes the figures and clears it.
pub data SavedNight { name: Name, figures: Figures, best: Int? = none }
pub SavedNight is Json

fn SavedNight.new(night: OwnNight, best: Int?) -> SavedNight {
  SavedNight { name: night.name, figures: night.figures, best }
}

fn SavedNight.with_id(self, id: Str) -> OwnNight { OwnNight { id, name: @name, figures: @figures } }

// The nights by their ids, oldest first.
pub type Shelf { pub readonly nights: Map<Text, SavedNight> = Map() }
  claim @nights.size <= max_nights

  // Only a result makes a best. Whatever else is done, a best stays with its night and its figures.
  claim every pub method except [note_result] {
    every id, saved in @nights {
      saved.best is none
        or ((old @nights).get(id) is some(was)
          and was.figures == saved.figures
          and was.best == saved.best)
    }
  }

pub Shelf is Json

pub fn Shelf.new() -> Shelf { Shelf {} }

pub fn Shelf.all(self) -> List<OwnNight> { @nights.map((id, saved) => saved.with_id(id)) }

pub fn Shelf.best(self, id: Str) -> Int? { (try @nights.get(id)).best }

pub fn Shelf.is_full(self) -> Bool { @nights.size >= max_nights }

pub fn Shelf.has_room_for(self, id: Str) -> Bool { @nights.has(id) or not @is_full() }

// Whether a night other than the one with this id has such a name.
pub fn Shelf.is_taken(self, name: Str, id: Str) -> Bool {
  key = unicode.name_key(name)
  nights.made_up.any(night => unicode.name_key(night.title()) == key)
    or @nights.any((other, saved) => other != id and unicode.name_key(saved.name) == key)
}

// The night as it now stands, or Lantern Night if it's gone.
pub fn Shelf.current(self, night: Night) -> Night {
  :own(own) = night else return night
  saved = @nights.get(own.id) else return :lanterns
  :own(saved.with_id(own.id))
}

// Adds a night, or replaces the one with its id. Returns false if it's refused.
pub fn Shelf.put(edit self, night: OwnNight) -> Bool {
  claim result or identical(self, old self)
  claim if result {
    @nights.get(night.id) is some(saved)
      and saved.name == night.name
      and saved.figures == night.figures
  }

  // Renaming keeps a best.
  claim if (old @nights).get(night.id) is some(was) and was.figures == night.figures {
    @best(night.id) == was.best
  }

  if not @has_room_for(night.id) or @is_taken(night.name, night.id) { return false }
  best = if @nights.get(night.id) is some(was) and was.figures == night.figures {
    was.best
  } else {
    none
  }

  @nights[night.id] = SavedNight(night, best)
  true
}

pub fn Shelf.delete(edit self, id: Str) {
  claim not @nights.has(id)

  @nights.retain((other, _) => other != id)
}

// Notes the orders of a finished rehearsal, which was played on `played`.
pub fn Shelf.note_result(edit self, played: OwnNight, orders: Int) {
  // A result becomes a best only of its own night, and only if that still has the same figures.
  claim every id, saved in @nights {
    (old @nights).get(id) is some(was)
      and saved.figures == was.figures
      and (saved.best == was.best
        or (id == played.id and saved.figures == played.figures and saved.best == orders))
  }

  // Then it does, unless there's a better one.
  claim if (old @nights).get(played.id) is some(was) and was.figures == played.figures {
    @best(played.id) == max(orders, was.best else orders)
  }

  if edit @nights.get(played.id) is some(saved) and saved.figures == played.figures {
    saved.best = max(orders, saved.best else orders)
  }
}

// Reads a saved shelf a night at a time, so that a bad one doesn't take the others with it.
pub fn read_saved(text: Str) -> Shelf? {
  document = json.parse_with(text, json.Options {
    allow_duplicates: true,
    keep_deeper_raw: true,
  }) catch _ {
    return none
  }

  entries = document.at("nights").entries() catch _ { return none }
  var shelf = Shelf()
  for entry in entries {
    saved = json.try_decode<SavedNight>(entry.value.json()) else continue
    night = saved.with_id(entry.name)
    if shelf.put(night) and saved.best is some(orders) { shelf.note_result(night, orders) }
  }

  shelf
}
