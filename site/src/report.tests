import ./features { Feature }
import ./sale { the_end }

// Plays Lantern Night with no help from the console, and these features off from the start.
fn night_without(features: [Feature]) -> Sale {
  var sale = Sale(:lanterns)
  _ = sale.make(:use_autopilot(false), :engineer)
  for feature in features { _ = sale.make(:switch(feature, false), :engineer) }
  sale.run_until(the_end)
  sale
}

test "a sacrifice is worth the difference from a night that didn't make it" {
  sale = night_without([:videos, :photos, :coupons])
  [photos, videos, coupons] =
    ledger.savings(sale.history).map(it => appraise(sale, it)) else panic("three features were off")

  with_photos = night_without([:videos, :coupons])
  expect photos.orders_saved == sale.shop.orders - with_photos.shop.orders
  expect photos.failures_avoided == with_photos.shop.failed - sale.shop.failed

  // Videos need photos, and aren't given the credit for those.
  expect videos.orders_saved == with_photos.shop.orders - night_without([:coupons]).shop.orders
  expect coupons.orders_saved == sale.shop.orders - night_without([:videos, :photos]).shop.orders
}
