// The most orders that have been landed on each night, kept in the browser.
import json { Json }
import storage
import ./nights { Night }
import ./own_nights
import ./rehearsal

data Records { orders_by_night: Map<Text, Int> = Map() }
Records is Json

live saved = storage.slot("records", Records {})

// An own night's best is on the shelf instead.
table saved_name(night: Night) -> Str? {
  :lanterns  => "lanterns"
  :shout_out => "shout_out"
  :gremlins  => "gremlins"
  :own(_)    => none
}

pub fn best(night: Night) -> Int? {
  if night is :own(own) { return own_nights.shelf.best(own.id) }
  @saved.value.orders_by_night.get(try saved_name(night))
}

task note_finished_sale {
  run while rehearsal.is_over

  orders = rehearsal.sale.shop.orders
  if rehearsal.sale.night is :own(own) { own_nights.note_result(own, orders) }
  name = Text(saved_name(rehearsal.sale.night) else return)
  @saved.change(it => it.orders_by_night[name] = max(orders, it.orders_by_night.get(name) else 0))
}
