// What the debrief says about a finished sale.
import ./features { Feature }
import ./ledger { Saving }
import ./replay
import ./sale { Sale }
import ./shop { Shop }

// How one playing of a night went. `loads` has a percentage of capacity for each tick.
pub data Outcome { orders: Int, failed: Int, loads: List<Int> }

pub fn outcome(sale: Sale) -> Outcome {
  loads = sale.history.map(sample => sale.checkout().percent(sample.activity.load))
  Outcome { orders: sale.shop.orders, failed: sale.shop.failed, loads }
}

// The page gets only a rival's outcome, so it can't take up a sale that ignored the gate.
pub fn hands_off(sale: Sale) -> Outcome { outcome(replay.hands_off(sale)) }
pub fn without_gate(sale: Sale) -> Outcome { outcome(replay.without_gate(sale)) }

// Fills in what a sacrifice saved, by comparing a night that keeps its feature on with one that
// keeps only what the feature needs. So a feature gets no credit for giving up those.
pub fn appraise(sale: Sale, saving: Saving) -> Saving {
  given_up = shop_keeping(sale, saving.feature.needs())
  kept = shop_keeping(sale, [saving.feature])
  Saving {
    ..saving,
    orders_saved: given_up.orders - kept.orders,
    failures_avoided: kept.failed - given_up.failed,
  }
}

// The shop as it would have ended with these features kept on. That keeps on all that they need
// too, since the switchboard refuses to drop those.
fn shop_keeping(sale: Sale, kept: [Feature]) -> Shop {
  // Replays are slow, and one that keeps nothing would only play the very same sale again.
  if kept.is_empty() { sale.shop } else { replay.keeping(sale, kept).shop }
}

pub table Ending | label: Str {
  ordered        | "Ordered"
  just_looked    | "Left without buying"
  failed         | "Payment failed"
  gave_up        | "Gave up waiting"
  shut_out       | "Still in line at closing"
}

pub fn count(sale: Sale, ending: Ending) -> Int {
  match ending {
    :ordered => sale.shop.orders
    :just_looked => sale.shop.just_looked
    :failed => sale.shop.failed
    :gave_up => sale.line.gave_up
    :shut_out => sale.line.waiting.size
  }
}

pub proof fn everyone_is_counted_once(sale: Sale) {
  claim if sale.is_over() {
    sale.line.joined
      == count(sale, :ordered)
        + count(sale, :just_looked)
        + count(sale, :failed)
        + count(sale, :gave_up)
        + count(sale, :shut_out)
  }
}
