// How a whole group of touching margins merges into one gap.

// These three are the spec's rule.
pub spec fn merged(margins: [i32]) -> Int { largest_positive(margins) + most_negative(margins) }

spec fn largest_positive(margins: [i32]) -> Int {
  claim result >= 0 and every margin in margins { margin <= result }
  claim result == 0 or any margin in margins { margin == result }

  last = margins.last() else return 0
  max(largest_positive(margins[..margins.size - 1]), Int(last))
}

spec fn most_negative(margins: [i32]) -> Int {
  claim result <= 0 and every margin in margins { margin >= result }
  claim result == 0 or any margin in margins { margin == result }

  last = margins.last() else return 0
  min(most_negative(margins[..margins.size - 1]), Int(last))
}

// Returns the gap that the first n margins merge into, for each n from none to all of them. The
// shorter ones place the empty blocks that are partway through a group.
pub fn running_gaps(margins: [i32]) -> List<Int> {
  claim result.size == margins.size + 1
  claim every count in 0..=margins.size { result[count] == merged(margins[..count]) }

  // The two extremes are kept apart until they're used. Adding them early is the old engine's bug.
  var gaps: List<Int> = [0], highest = 0, lowest = 0
  for at, margin in margins {
    invariant highest == largest_positive(margins[..at]) and lowest == most_negative(margins[..at])

    highest = max(highest, Int(margin))
    lowest = min(lowest, Int(margin))
    gaps.push(highest + lowest)
  }

  gaps
}

// Reordering a group's margins, or repeating one of them, never moves what comes after it.
pub proof fn order_and_repeats_are_ignored(a: [i32], b: [i32]) {
  require every margin in a { b.has(margin) }
  require every margin in b { a.has(margin) }

  claim merged(a) == merged(b)
}
