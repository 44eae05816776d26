// Chooses which of a subject's versions are read, and in what order.
//
// It begins with just enough of the newest to make the pairs that are wanted, oldest first. If any
// of those has been deleted, it goes on to older ones, newest first, until there are enough pairs.
import ./history { PairCount }

pub type Selection {
  numbers: List<Int>,  // all that are listed, oldest first
  pub readonly wanted_pairs: Size,
  from: Size,  // `numbers[from..to]` have been chosen
  to: Size,
}
  claim @from <= @to <= @numbers.size
  claim every i in 0..@numbers.size {
    every j in 0..i { @numbers[j] < @numbers[i] }
  }

  // No older version is chosen until all of the newest have been.
  claim @to == @numbers.size or @from == @numbers.size - 1 - @wanted_pairs

// `last_pairs` is the N of `--last`. Without it, every pair is wanted.
pub fn Selection.new(listed: [Int], last_pairs: PairCount?) -> Selection {
  numbers = history.in_order(listed)
  all_pairs = max(numbers.size - 1, 0)
  wanted_pairs = min(last_pairs else all_pairs, all_pairs)
  first = all_pairs - wanted_pairs
  Selection { numbers, wanted_pairs, from: first, to: first }
}

// `pairs` is how many the versions that were chosen so far have made.
pub fn Selection.next(edit self, pairs: Int) -> Int? {
  claim every number: Int { @has(number) == ((old self).has(number) or result == number) }

  if pairs >= @wanted_pairs { return none }
  if @to < @numbers.size {
    @to += 1
    return @numbers[@to - 1]
  }

  if @from == 0 { return none }
  @from -= 1
  @numbers[@from]
}

// ## Terms for claims

pub spec fn Selection.count(self) -> Int { @to - @from }

pub spec fn Selection.has(self, number: Int) -> Bool {
  @numbers.has(number) and any i in @from..@to { @numbers[i] == number }
}

// This version has been chosen, or an older one has.
pub spec fn Selection.has_reached(self, number: Int) -> Bool {
  @from < @to and @numbers[@from] <= number
}
