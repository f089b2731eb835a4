// The shop's optional features, and the rule about which may be switched off.

// `page_cost` is the work that a feature adds for each browsing shopper in each tick, and
// `payment_cost` is what it adds to each payment. `appeal` is how many shoppers in a thousand buy
// only if it's running.
pub table Feature | label: Str       | page_cost: Int | payment_cost: Int | appeal: Int {
  reviews         | "Reviews"        | 90             | 0                 | 45
  photos          | "Review photos"  | 80             | 0                 | 12
  videos          | "Review videos"  | 130            | 0                 | 4
  coupons         | "Coupons"        | 0              | 3000              | 70
  suggestions     | "Suggestions"    | 120            | 0                 | 25
  bundles         | "Bundles"        | 40             | 4000              | 8
  stock           | "Live stock"     | 70             | 2000              | 35
  delivery        | "Delivery dates" | 20             | 7000              | 28
  gift_wrap       | "Gift wrap"      | 0              | 6000              | 6
}

pub table depends_on(feature: Feature, needed: Feature) -> Bool {
  :photos      | :reviews           => true
  :videos      | :photos            => true
  :suggestions | :reviews or :stock => true
  :bundles     | :suggestions       => true
  :delivery    | :stock             => true
  :gift_wrap   | :delivery          => true
  _            | _                  => false
}

pub fn Feature.needs(self) -> List<Feature> {
  Feature.all.filter(needed => depends_on(self, needed))
}

// Which features are running. Only this file can change that, so no handler can break the claim.
pub type Switchboard { off: Set<Feature> }
  // Whatever a running feature depends on is running too.
  claim every feature: Feature, needed: Feature {
    if depends_on(feature, needed) and not @off.has(feature) { not @off.has(needed) }
  }

// The rule again, as a shopper would see it. This doesn't read `depends_on`, so that a row can't be
// dropped from that table unnoticed.
pub proof fn nothing_runs_without_what_it_needs(board: Switchboard) {
  claim if board.is_on(:photos) { board.is_on(:reviews) }
  claim if board.is_on(:videos) { board.is_on(:photos) }
  claim if board.is_on(:suggestions) { board.is_on(:reviews) and board.is_on(:stock) }
  claim if board.is_on(:bundles) { board.is_on(:suggestions) }
  claim if board.is_on(:delivery) { board.is_on(:stock) }
  claim if board.is_on(:gift_wrap) { board.is_on(:delivery) }
}

// Nor can a row be added, which would keep a feature on for no reason.
pub proof fn there_are_no_other_dependencies(feature: Feature, needed: Feature) {
  claim if depends_on(feature, needed) {
    (feature, needed) is (:photos | :suggestions, :reviews)
      | (:videos, :photos)
      | (:bundles, :suggestions)
      | (:suggestions | :delivery, :stock)
      | (:gift_wrap, :delivery)
  }
}

pub fn Switchboard.new() -> Switchboard {
  claim every feature: Feature { result.is_on(feature) }

  Switchboard { off: Set() }
}

pub fn Switchboard.is_on(self, feature: Feature) -> Bool { not @off.has(feature) }

// Whether `other`, as it's set now, forbids setting `feature` this way.
fn Switchboard.is_in_the_way(self, other: Feature, feature: Feature, on: Bool) -> Bool {
  if on {
    depends_on(feature, other) and not @is_on(other)
  } else {
    depends_on(other, feature) and @is_on(other)
  }
}

// The features that have to be switched the same way before this one can be.
pub fn Switchboard.blockers(self, feature: Feature, on: Bool) -> List<Feature> {
  Feature.all.filter(other => @is_in_the_way(other, feature, on))
}

// Returns false, and changes nothing, if a dependency forbids it.
pub fn Switchboard.switch(edit self, feature: Feature, on: Bool) -> Bool {
  spec is_needed = any other: Feature { depends_on(other, feature) and old @is_on(other) }
  spec is_supported = every other: Feature {
    if depends_on(feature, other) { old @is_on(other) }
  }

  claim result == if on { is_supported } else { not is_needed }
  claim if result { @is_on(feature) == on } else { identical(self, old self) }
  claim every other: Feature { other == feature or @is_on(other) == old @is_on(other) }

  if Feature.all.any(other => @is_in_the_way(other, feature, on)) { return false }
  if on { _ = @off.swap_remove(feature) } else { @off.add(feature) }
  true
}

// Everything that has to be switched to set `feature` this way, in an order that's allowed.
pub fn Switchboard.steps_to(self, feature: Feature, on: Bool) -> List<Feature> {
  var steps = List<Feature>()
  for blocker in @blockers(feature, on) {
    for step in @steps_to(blocker, on) {
      if not steps.has(step) { steps.push(step) }
    }
  }

  steps + [feature]
}
