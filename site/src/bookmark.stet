// How far the rehearsal has got, kept in the browser so that a reload doesn't lose it.
import storage
import ./replay { Script }
import ./sale { Sale }

// Each tab comes back to its own rehearsal, and a new tab takes up the last that any tab saved.
live this_tab = storage.slot("tab-rehearsal", Script {}, area: :session)
live latest = storage.slot("latest-rehearsal", Script {})

pub fn saved_sale() -> Sale { replay.resumed(@this_tab.found else @latest.value) }

pub fn save(sale: Sale) {
  script = replay.script_of(sale)
  @this_tab.set(script)
  @latest.set(script)
}
