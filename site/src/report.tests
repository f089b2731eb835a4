import ./features { Feature }
import ./figures { Figures }
import ./helpers { diwali, night_of, stampede, troubled_diwali }
import ./sale { the_end }

// Plays Lantern Night with no help from the console, and these features off from the start.
fn night_without(features: [Feature]) -> Sale {
  var sale = Sale(:lanterns)
  _ = sale.make(:use_autopilot(false), :engineer)
  for feature in features { _ = sale.make(:switch(feature, false), :engineer) }
  sale.run_until(the_end)
  sale
}

test "a sacrifice is worth the difference from a night that didn't make it" {
  sale = night_without([:videos, :photos, :coupons])
  [photos, videos, coupons] = ledger.savings(sale.history, sale.checkout())
      .map(it => appraise(sale, it))
    else panic("three features were off")

  with_photos = night_without([:videos, :coupons])
  expect photos.orders_saved == sale.shop.orders - with_photos.shop.orders
  expect photos.failures_avoided == with_photos.shop.failed - sale.shop.failed

  // Videos need photos, and aren't given the credit for those.
  expect videos.orders_saved == with_photos.shop.orders - night_without([:coupons]).shop.orders
  expect coupons.orders_saved == sale.shop.orders - night_without([:videos, :photos]).shop.orders
}

fn left_alone(figures: Figures) -> Sale {
  var sale = Sale(night_of(figures))
  sale.run_until(the_end)
  sale
}

test "an own night's results, rivals and savings follow its capacity and buyers" {
  sale = left_alone(diwali)
  expect [Ending.ordered, :gave_up, :shut_out].map(it => count(sale, it)) == [3666, 804, 124]
  expect hands_off(sale).orders == 3666
  expect without_gate(sale) is Outcome { orders: 2813, failed: 1328, .. }
  savings = ledger.savings(sale.history, sale.checkout()).filter(it => it.feature == :videos)
  expect appraise(sale, savings[0]).orders_saved == 203

  expect left_alone(Figures { ..diwali, payments_a_second: 8 }).shop.orders == 4122
  expect outcome(left_alone(troubled_diwali)) is Outcome { orders: 3242, failed: 39, .. }
}

test "no waiting room lets in the largest crowd at once" {
  sale = left_alone(stampede)
  expect sale.shop.orders == 19_255 and without_gate(sale).orders == 7124
  expect replay.without_gate(sale).history[0].activity.browsing == 100_000
}
