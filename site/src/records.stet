// The most orders that have been landed on each night, kept in the browser.
import json { Json }
import storage
import ./nights { Night }
import ./rehearsal

data Records { orders_by_night: Map<Text, Int> = Map() }
Records is Json

live saved = storage.slot("records", Records {})

table saved_name(night: Night) -> Str? {
  :lanterns  => "lanterns"
  :shout_out => "shout_out"
  :gremlins  => "gremlins"
  :own(_)    => none
}

pub fn best(night: Night) -> Int? { @saved.value.orders_by_night.get(try saved_name(night)) }

task note_finished_sale {
  run while rehearsal.is_over

  (name, orders) = (Text(saved_name(rehearsal.sale.night) else return), rehearsal.sale.shop.orders)
  @saved.change(it => it.orders_by_night[name] = max(orders, it.orders_by_night.get(name) else 0))
}
