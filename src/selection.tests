fn chosen(listed: [Int], last_pairs: PairCount?, deleted: [Int]) -> List<Int> {
  var selection = Selection.new(listed, last_pairs), numbers = List<Int>()
  while selection.next(pairs_of(numbers, deleted)) is some(number) { numbers.push(number) }
  numbers
}

fn pairs_of(numbers: [Int], deleted: [Int]) -> Int {
  max(numbers.count(number => not deleted.has(number)) - 1, 0)
}

test chosen {
  [7, 7], none, []           => []
  [10, 2, 9], none, []       => [2, 9, 10]
  [1, 2, 3], 50, [2]         => [1, 2, 3]
  [1, 2, 3, 4, 5], 2, []     => [3, 4, 5]
  [1, 2, 3, 4, 5], 1, [5, 3] => [4, 5, 3, 2]
  [1, 2, 3], 1, [1, 2, 3]    => [2, 3, 1]
}
