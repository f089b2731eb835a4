// What the gate will do in the coming tick, and why.
import ./clock { ticks_a_minute }
import ./forecast { Peak }
import ./sale { Sale }

// The reason that the gate gives. Where several are true, it gives the first.
pub type Verdict =
  | closed
  | held
  | over_limit
  | room_for_everyone
  | at_limit
  | no_steady_pace
  | below_least_rate
  | at_least_rate
  | own_pace

// Projecting the load takes a while, so the page works these out once and its panels share them.
pub type Outlook {
  pub readonly peak: Peak,
  pub readonly is_over_limit: Bool,
  pub readonly allowance: Size,
  pub readonly verdict: Verdict,
}

pub fn Outlook.new(sale: Sale) -> Outlook {
  peak = forecast.peak(sale.projection())
  is_over_limit = peak.load > sale.limit_load()
  allowance = sale.allowance()
  Outlook { peak, is_over_limit, allowance, verdict: verdict(sale, is_over_limit, allowance) }
}

pub fn Outlook.rate_a_minute(self) -> Int { @allowance * ticks_a_minute }

fn verdict(sale: Sale, is_over_limit: Bool, allowance: Size) -> Verdict {
  if not sale.are_doors_open() { return :closed }
  if sale.is_held { return :held }
  if is_over_limit { return :over_limit }
  if allowance == sale.line.waiting.size { return :room_for_everyone }
  if not sale.has_room() { return :at_limit }
  if allowance == 0 { return :no_steady_pace }

  least = sale.least_a_tick()
  if allowance < least { return :below_least_rate }
  if allowance == least and least > sale.own_pace() { :at_least_rate } else { :own_pace }
}
