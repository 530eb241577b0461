// Counts the slips between two spellings.

// Returns the fewest letters to add, drop, change or swap with a neighbor, or none if that's more
// than `limit`. The work grows fourfold with each step of the limit, so keep it small.
pub fn count(one: [Char], other: [Char], limit: Size) -> Size? {
  if (one.size - other.size).abs() > limit { return none }

  var same = 0
  while same < one.size and same < other.size and one[same] == other[same] { same += 1 }
  (left, right) = (one[same..], other[same..])
  if left.is_empty() or right.is_empty() { return left.size + right.size }
  if limit == 0 { return none }

  is_swap = left.get(1) == some(right[0]) and right.get(1) == some(left[0])
  var fewest: Size? = none
  for (left_skip, right_skip) in [(1, 1), (1, 0), (0, 1), (2, 2)] {
    if left_skip == 2 and not is_swap { continue }
    total = 1 + (count(left[left_skip..], right[right_skip..], limit - 1) else continue)
    fewest = min(total, fewest else total)
  }

  fewest
}

test "each kind of slip counts once" {
  typed = each("mrtin", "marttin", "marton", "matrin", "amrtin", "marti")
  expect count(typed.char_list(), "martin".char_list(), 2) == 1
}

test "slips beyond the limit aren't counted" {
  expect count("matrim".char_list(), "martin".char_list(), 2) == 2
  expect count("matrim".char_list(), "martin".char_list(), 1) is none
}
