// Sentences and figures that several parts of the page share.
import ./features { Feature }

pub const shelf_is_full = "The browser keeps six nights of your own. Delete one to make another."

pub fn on_or_off(on: Bool) -> Str {
  if on { "on" } else { "off" }
}

// A number of thousandths as a whole percentage.
pub fn per_mille(thousandths: Int) -> Text { "{(thousandths + 5) / 10}%" }

pub fn describe_whole_number(low: Int, high: Int) -> Text {
  "a whole number from {low} to {high.with_commas()}"
}

// Such as "Reviews, Bundles and Coupons".
pub fn names(features: [Feature]) -> Text {
  last = features.last() else return ""
  others = features[..features.size - 1].map(feature => "{feature.label}").join(", ")
  if others.is_empty() { "{last.label}" } else { "{others} and {last.label}" }
}

// Why a feature can't be switched this way.
pub fn refusal(feature: Feature, on: Bool, blockers: [Feature]) -> Text {
  if on {
    "{feature.label} can't run without {names(blockers)}."
  } else {
    "{feature.label} must stay on for {names(blockers)}."
  }
}

expect [4, 5, 74, 1000].map(per_mille) == ["0%", "1%", "7%", "100%"]
expect names([:reviews, :bundles, :coupons]) == "Reviews, Bundles and Coupons"
