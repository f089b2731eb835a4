// The most orders that have been landed on each night, kept in the browser.
import json { Json }
import storage
import ./nights { Night }
import ./rehearsal

data Records { orders_by_night: Map<Text, Int> = Map() }
Records is Json

live saved = storage.slot("records", Records {})

pub fn best(night: Night) -> Int? { @saved.value.orders_by_night.get(night.name) }

task note_finished_sale {
  run while rehearsal.is_over

  (name, orders) = (Text(rehearsal.sale.night.name), rehearsal.sale.shop.orders)
  @saved.change(it => it.orders_by_night[name] = max(orders, it.orders_by_night.get(name) else 0))
}
