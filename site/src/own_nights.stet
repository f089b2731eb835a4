// The shelf of own nights, kept in the browser and the same in every tab.
import storage
import ./nights { OwnNight }
import ./shelf { Shelf, read_saved }

live saved = storage.slot("own-nights", Shelf(), from_text: read_saved)

pub live shelf = @saved.value

// Returns false if it's refused.
pub fn save(night: OwnNight) -> Bool { @saved.change(it => it.put(night)) }

pub fn delete(id: Str) { @saved.change(it => it.delete(id)) }

pub fn note_result(played: OwnNight, orders: Int) {
  @saved.change(it => it.note_result(played, orders))
}
