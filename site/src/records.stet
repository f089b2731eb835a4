// The most orders that have been landed on each night, kept in the browser.
import json { Json }
import storage
import ./nights { Night, OwnNight }
import ./own_nights
import ./rehearsal

data Records { orders_by_night: Map<Text, Int> = Map() }
Records is Json

fn Records.note_result(edit self, name: Str, orders: Int) {
  @orders_by_night[name] = max(orders, @orders_by_night.get(name) else 0)
}

live saved = storage.slot("records", Records {})

// Where a night's best is saved. An own night's is on the shelf, so that it goes when the night is
// deleted or its figures change.
type Home = in_records(name: Text) | on_shelf(OwnNight)

fn home_of(night: Night) -> Home {
  match night {
    :lanterns => :in_records("lanterns")
    :shout_out => :in_records("shout_out")
    :gremlins => :in_records("gremlins")
    :own(own) => :on_shelf(own)
  }
}

pub fn best(night: Night) -> Int? {
  match home_of(night) {
    :in_records(name) => @saved.value.orders_by_night.get(name)
    :on_shelf(own) => own_nights.shelf.best(own.id)
  }
}

task note_finished_sale {
  run while rehearsal.is_over

  orders = rehearsal.sale.shop.orders
  match home_of(rehearsal.sale.night) {
    :in_records(name) => @saved.change(it => it.note_result(name, orders))
    :on_shelf(own) => own_nights.note_result(own, orders)
  }
}
