// Reads the numbers that the engineer types.
import unicode

// Reads "1200" or "1,200". A comma anywhere else may have been meant as a separator or a point.
pub fn read_whole_number(text: Str) -> Int? {
  groups = unicode.trim(text).split(',').list()
  is_grouped = 1 <= groups[0].size <= 3
    and not groups[0].starts_with("0")
    and groups[1..].all(group => group.size == 3)
  if groups.size > 1 and not is_grouped { return none }
  groups.join("").parse_digits(10)
}
