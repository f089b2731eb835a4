// Sentences and figures that several parts of the page share.
import ./costs { slowdown_minutes }
import ./features { Feature }
import ./shelf { max_nights }

pub const shelf_is_full =
  "The browser keeps {in_words(max_nights)} nights of your own. Delete one to make another."

pub const troubles_must_be_apart =
  "Two of one kind must be at least {in_words(slowdown_minutes)} minutes apart."

const small_numbers: List<Text> = [
  "zero", "one", "two", "three", "four", "five", "six", "seven", "eight", "nine", "ten", "eleven",
  "twelve", "thirteen", "fourteen", "fifteen", "sixteen", "seventeen", "eighteen", "nineteen",
  "twenty",
]

// A number as a sentence gives it: spelled out up to twenty, and in digits after that.
pub fn in_words(number: Size) -> Text {
  if number < small_numbers.size { small_numbers[number] } else { number.with_commas() }
}

pub fn on_or_off(on: Bool) -> Str {
  if on { "on" } else { "off" }
}

// A number of thousandths as a whole percentage.
pub fn per_mille(thousandths: Int) -> Text { "{(thousandths + 5) / 10}%" }

pub fn describe_range(low: Int, high: Int) -> Text { "from {low} to {high.with_commas()}" }

pub fn describe_whole_number(low: Int, high: Int) -> Text {
  "a whole number {describe_range(low, high)}"
}

// Such as "Reviews, Bundles and Coupons".
pub fn names(features: [Feature]) -> Text {
  last = features.last() else return ""
  others = features[..features.size - 1].map(feature => "{feature.label}").join(", ")
  if others.is_empty() { "{last.label}" } else { "{others} and {last.label}" }
}

// Why a feature can't be switched this way.
pub fn refusal(feature: Feature, on: Bool, blockers: [Feature]) -> Text {
  if on {
    "{feature.label} can't run without {names(blockers)}."
  } else {
    "{feature.label} must stay on for {names(blockers)}."
  }
}

expect [0, 6, 20, 21, 1200].map(it => in_words(it)) == ["zero", "six", "twenty", "21", "1,200"]
expect [4, 5, 74, 1000].map(per_mille) == ["0%", "1%", "7%", "100%"]
expect names([:reviews, :bundles, :coupons]) == "Reviews, Bundles and Coupons"
