// What the debrief says about a finished sale.
import ./ledger { Saving }
import ./replay
import ./sale { Sale }

// How one playing of a night went. `loads` has a percentage of capacity for each tick.
pub data Outcome { orders: Int, failed: Int, loads: List<Int> }

pub fn outcome(sale: Sale) -> Outcome {
  loads = sale.history.map(sample => sale.checkout().percent(sample.activity.load))
  Outcome { orders: sale.shop.orders, failed: sale.shop.failed, loads }
}

// The page gets only a rival's outcome, so it can't take up a sale that ignored the gate.
pub fn hands_off(sale: Sale) -> Outcome { outcome(replay.hands_off(sale)) }
pub fn without_gate(sale: Sale) -> Outcome { outcome(replay.without_gate(sale)) }

// Adds to a saving what it was really worth, by comparing a night that keeps its feature on with
// one that needn't. It couldn't have been kept without what it needs, so both nights keep those.
// Keeping a feature on keeps on all that it needs, since the switchboard refuses to drop them.
pub fn appraise(sale: Sale, saving: Saving) -> Saving {
  needs = saving.feature.needs()
  given_up = if needs.is_empty() { sale.shop } else { replay.keeping(sale, needs).shop }
  kept = replay.keeping(sale, [saving.feature]).shop
  Saving {
    ..saving,
    orders_saved: given_up.orders - kept.orders,
    failures_avoided: kept.failed - given_up.failed,
  }
}

pub table Ending | label: Str {
  ordered        | "Ordered"
  just_looked    | "Left without buying"
  failed         | "Payment failed"
  gave_up        | "Gave up waiting"
  shut_out       | "Still in line at closing"
}

pub fn count(sale: Sale, ending: Ending) -> Int {
  match ending {
    :ordered => sale.shop.orders
    :just_looked => sale.shop.just_looked
    :failed => sale.shop.failed
    :gave_up => sale.line.gave_up
    :shut_out => sale.line.waiting.size
  }
}

pub proof fn everyone_is_counted_once(sale: Sale) {
  claim if sale.is_over() {
    sale.line.joined
      == count(sale, :ordered)
        + count(sale, :just_looked)
        + count(sale, :failed)
        + count(sale, :gave_up)
        + count(sale, :shut_out)
  }
}
