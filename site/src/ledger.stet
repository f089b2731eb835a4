// What each sacrifice has saved and cost so far, added up from the ticks that it was off for.
import fields
import ./costs { Checkout }
import ./features { Feature }
import ./forecast
import ./sale { Sample }

// `load_saved` is the average while it was off, in thousandths of capacity. `room_made` is that
// work in all, counted in whole visits. `put_off` is how many would be expected to have bought if
// it had been running.
pub data Saving {
  feature: Feature,
  ticks_off: Int,
  load_saved: Int,
  room_made: Int,
  put_off: Int,
  // Only a replay can fill these in.
  orders_saved: Int? = none,
  failures_avoided: Int? = none,
}

pub Saving is fields.Fields

pub fn savings(history: [Sample], checkout: Checkout) -> List<Saving> {
  Feature.all.filter_map(feature => saving(feature, history, checkout))
}

fn saving(feature: Feature, history: [Sample], checkout: Checkout) -> Saving? {
  var ticks_off = 0, load = 0, visit_thousandths = 0, buyer_thousandths = 0
  for sample in history {
    if sample.board.is_on(feature) { continue }
    spared = costs.of_feature(feature)
      .slowed_by(sample.slowdowns)
      .load(sample.activity.browsing, sample.activity.paying)
    ticks_off += 1
    load += spared
    visit_thousandths += spared * 1000 / forecast.footprint(sample.prices(checkout)).sum()
    buyer_thousandths += sample.activity.finished_browsing
      * costs.buyers_put_off(feature, sample.board, checkout)
  }

  if ticks_off == 0 { return none }
  Saving {
    feature,
    ticks_off,
    load_saved: load / ticks_off * 1000 / checkout.capacity,
    room_made: visit_thousandths / 1000,
    put_off: buyer_thousandths / 1000,
  }
}
