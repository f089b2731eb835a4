import ./features { Feature }
import ./figures { Figures }
import ./helpers { diwali, night_of, played, stampede, troubled_diwali }
import ./moves { Move }
import ./nights { Night }
import ./sale { the_end }

// The moves that stop the console's switching, and switch these features off, before opening.
fn giving_up(features: [Feature]) -> List<(Int, Move)> {
  [(0, Move.use_autopilot(false))] + features.map(feature => (0, Move.switch(feature, false)))
}

test "a sacrifice is worth the difference from a night that didn't make it" {
  sale = played(:lanterns, giving_up([:videos, :photos, :coupons]))
  [photos, videos, coupons] = ledger.savings(sale.history, sale.checkout())
      .map(it => appraise(sale, it))
    else panic("three features were off")

  with_photos = played(:lanterns, giving_up([:videos, :coupons])).shop
  with_videos = played(:lanterns, giving_up([:coupons])).shop
  with_coupons = played(:lanterns, giving_up([:videos, :photos])).shop
  expect photos.orders_saved == sale.shop.orders - with_photos.orders
  expect photos.failures_avoided == with_photos.failed - sale.shop.failed

  // Videos need photos, and aren't given the credit for those.
  expect videos.orders_saved == with_photos.orders - with_videos.orders
  expect coupons.orders_saved == sale.shop.orders - with_coupons.orders
}

// All that a feature can't run without, however indirectly.
fn all_needs(feature: Feature) -> List<Feature> {
  feature.needs().flat_map(needed => [needed] + all_needs(needed))
}

// Plays a night as an engineer could, and not by replay.stet. They set the kept features on before
// opening, so that the console leaves those alone, and don't touch them again.
fn rehearsed(night: Night, moves: [(Int, Move)], kept: [Feature]) -> Sale {
  var sale = Sale(night)
  for feature in kept { expect sale.make(:switch(feature, true), :engineer) }
  for (tick, move) in moves {
    sale.run_until(tick)
    if move is :switch(feature, _) | :hand_back(feature) and kept.has(feature) { continue }
    _ = sale.make(move, :engineer)
  }

  sale.run_until(the_end)
  sale
}

fn expect_real_savings(night: Night, moves: [(Int, Move)]) {
  sale = rehearsed(night, moves, [])
  made = replay.script_of(sale).moves.map(entry => (entry.tick, entry.move))
  for saving in ledger.savings(sale.history, sale.checkout()) {
    needs = all_needs(saving.feature)
    given_up = rehearsed(night, made, needs).shop
    kept = rehearsed(night, made, needs + [saving.feature]).shop
    found = appraise(sale, saving)
    expect (saving.feature, found.orders_saved, found.failures_avoided)
      == (saving.feature, some(given_up.orders - kept.orders), some(kept.failed - given_up.failed))
  }
}

test "whatever the moves, a saving is the difference between two nights that can be played" (
  night: Night,
  turns: List<(Move, u8)>,
) {
  set_time_limit(120s)
  moves = turns.map(((move, minute)) => (Int(minute % 16) * 6, move))
  expect_real_savings(night, moves.sorted_by(it => it.0))
}

// Generated moves seldom come back to the same feature.
test "so it is where the engineer and the console take turns at a feature" {
  set_time_limit(120s)
  expect_real_savings(:gremlins, [
    (0, :switch(:stock, true)),
    (0, :switch(:videos, false)),
    (6, :hand_back(:videos)),
    (12, :switch(:gift_wrap, false)),
    (12, :switch(:delivery, false)),
    (20, :use_autopilot(false)),
    (24, :hand_back(:stock)),
    (30, :switch(:delivery, true)),
    (30, :hand_back(:delivery)),
    (40, :use_autopilot(true)),
    (80, :switch(:photos, false)),
  ])
}

test "an own night's results, rivals and savings follow its capacity and buyers" {
  sale = played(night_of(diwali))
  expect [Ending.ordered, :gave_up, :shut_out].map(it => count(sale, it)) == [3666, 804, 124]
  expect hands_off(sale).orders == 3666
  expect without_gate(sale) is Outcome { orders: 2813, failed: 1328, .. }
  savings = ledger.savings(sale.history, sale.checkout()).filter(it => it.feature == :videos)
  expect appraise(sale, savings[0]).orders_saved == 235
  expect_real_savings(sale.night, [])

  expect played(night_of(Figures { ..diwali, payments_a_second: 8 })).shop.orders == 4122
  expect outcome(played(night_of(troubled_diwali))) is Outcome { orders: 3242, failed: 39, .. }
}

test "no waiting room lets in the largest crowd at once" {
  sale = played(night_of(stampede))
  expect sale.shop.orders == 19_255 and without_gate(sale).orders == 7124
  expect replay.without_gate(sale).history[0].activity.browsing == 100_000
}
