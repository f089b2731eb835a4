// Where each dot of the floor's picture goes. Both x and y run from 0 to 1.
import ./clock { closing_tick }
import ./line { Shopper }
import ./nights { Night }
import ./sale { Sale }
import ./shop { Activity, Visit }

pub table Scale | shoppers_a_dot: Int | orders_a_lantern: Int {
  small         | 1                   | 10
  usual         | 5                   | 100
  large         | 20                  | 250
}

// A small crowd would hardly show at the usual scale, and a large one would be slow to paint.
pub fn scale_of(night: Night) -> Scale {
  match night {
    :own(own) if own.figures.crowd() <= 3000 => :small
    :own(own) if own.figures.crowd() > 40_000 => :large
    else => :usual
  }
}

pub const gate_x = 0.25
pub const checkout_x = 0.75

// A line of more dots than this runs off the left edge.
const longest_line_shown = 2600.0
const flight_ticks = 6.0

// `warmth` runs from 0 to 1, as a shopper runs out of patience or gets close to paying.
pub data Dot { x: F64, y: F64, warmth: F64 = 0.0 }

pub data Scene {
  waiting: List<Dot>,
  browsing: List<Dot>,
  stuck: List<Dot>,
  lanterns: List<Dot>,
  fallen: List<Dot>,
}

// `progress` says how far the picture has got from the previous tick to the sale's present one.
pub fn of(sale: Sale, progress: F64) -> Scene {
  time = F64(sale.now - 1) + progress
  scale = scale_of(sale.night)
  Scene {
    waiting: waiting_dots(sale, progress, scale),
    browsing: sale.shop.browsing.filter_map(visit => browsing_dot(visit, time, scale)),
    stuck: sale.shop.paying.filter_map(visit => stuck_dot(visit, scale)),
    lanterns: releases_of(sale, scale.orders_a_lantern, it => it.orders)
      .map(it => lantern(it, time)),
    fallen: releases_of(sale, scale.shoppers_a_dot, it => it.failed)
      .map(it => fallen_dot(it, time)),
  }
}

fn is_drawn(shopper: Shopper, scale: Scale) -> Bool { shopper.ticket % scale.shoppers_a_dot == 0 }

// A fixed number from 0 to 1 that looks random. Each salt gives a different one.
fn scatter(number: Int, salt: F64) -> F64 {
  noise = (F64(number) * salt).sin() * 43_758.5453
  noise - noise.floor()
}

fn blend(from: F64, to: F64, share: F64) -> F64 {
  t = share.clamp(0.0, 1.0)
  from + (to - from) * t * t * (3.0 - 2.0 * t)
}

// Each shopper keeps to one lane, which narrows to the middle as `clearance` falls to 0.
fn lane(shopper: Shopper, clearance: F64) -> F64 {
  0.5 + (scatter(shopper.ticket, 12.9898) - 0.5) * blend(0.16, 0.8, clearance)
}

fn waiting_dots(sale: Sale, progress: F64, scale: Scale) -> List<Dot> {
  still_to_shuffle = F64(sale.history.last()?.admitted else 0) * (1.0 - progress)
  var dots = List<Dot>()
  for place, shopper in sale.line.waiting {
    if not is_drawn(shopper, scale) { continue }
    back = (F64(place) + still_to_shuffle) / (longest_line_shown * F64(scale.shoppers_a_dot))
    if back > 1.0 { break }
    warmth = F64(sale.now - shopper.joined_at) / F64(shopper.gives_up_at - shopper.joined_at)
    dots.push(Dot { x: gate_x * (1.0 - back.pow(0.8)), y: lane(shopper, back * 7.0), warmth })
  }

  dots
}

// A shopper crosses the floor in just the time that they browse for, so a wave can be seen coming.
fn browsing_dot(visit: Visit, time: F64, scale: Scale) -> Dot? {
  if not is_drawn(visit.shopper, scale) { return none }

  // Those who share a tick pass the gate, and reach checkout, one after another.
  start = F64(visit.since) + scatter(visit.shopper.ticket, 78.233)
  end = F64(visit.until - 1) - scatter(visit.shopper.ticket, 39.425)
  way = max((time - start) / (end - start), 0.0)
  if way > 1.0 { return none }
  y = lane(visit.shopper, min(way, 1.0 - way * 0.96) * 6.0)
  Dot { x: gate_x + (checkout_x - gate_x) * way, y, warmth: way }
}

fn stuck_dot(visit: Visit, scale: Scale) -> Dot? {
  if not is_drawn(visit.shopper, scale) { return none }
  back = scatter(visit.shopper.ticket, 39.425)
  Dot { x: checkout_x - 0.004 - 0.018 * back, y: lane(visit.shopper, 0.5) }
}

// Something that came out of checkout: which one it was, and when.
data Release { number: Int, time: F64 }

// One release for each `batch` of whatever `count` reads from the sale's history.
fn releases_of(sale: Sale, batch: Int, count: fn(Activity) -> Int) -> List<Release> {
  var releases = List<Release>(), total = 0
  for tick, sample in sale.history {
    total += count(sample.activity)
    while (releases.size + 1) * batch <= total {
      number = releases.size + 1
      releases.push(Release { number, time: F64(tick) + scatter(number, 27.619) })
    }
  }

  releases
}

fn lantern(release: Release, time: F64) -> Dot {
  flown = (time - release.time) / flight_ticks
  sway = (time * 0.3 + F64(release.number)).sin() * 0.012

  // Once the doors have closed, the lanterns drift out over the emptying floor.
  left_edge = blend(0.81, 0.01, (time - F64(closing_tick)) / 28.0)
  x = left_edge + (0.99 - left_edge) * scatter(release.number, 12.9898)
  y = 0.08 + 0.7 * scatter(release.number, 78.233) + sway
  Dot {
    x: blend(checkout_x + 0.02, x, flown * 1.4),
    y: blend(0.5, y, flown),
    warmth: scatter(release.number, 39.425),
  }
}

fn fallen_dot(release: Release, time: F64) -> Dot {
  fallen = (time - release.time) / flight_ticks
  x = 0.81 + 0.18 * scatter(release.number, 12.9898)
  y = 0.97 - 0.08 * scatter(release.number, 78.233)
  Dot { x: blend(checkout_x + 0.02, x, fallen * 2.0), y: blend(0.5, y, fallen) }
}
