import ./avro
import ./schemas { int, long }

fn readable(number: Int, schema: Str) -> Version {
  Version { number, schema: :layout(avro.parse(schema)) }
}

test "backward means that the newer layout reads the older one's data" {
  expect judge(readable(1, int), readable(2, long)) is :decided([], [_])
  expect judge(readable(1, long), readable(2, int)) is :decided([_], [])
}

test "an unreadable version leaves both of its pairs undecided, and isn't bridged" {
  var history = History.new()
  history.add(readable(1, int))
  history.add(Version { number: 2, schema: :unreadable("it's broken") })
  history.add(readable(5, int))
  verdict = Verdict.undecided(["v2: it's broken"])
  expect history.pairs
    == [Pair { older: 1, newer: 2, verdict }, Pair { older: 2, newer: 5, verdict }]
}

test "versions make the same pairs whichever end they're added at" {
  versions = [readable(1, int), readable(2, long), readable(5, long), readable(6, int)]
  middle = each(0..=4)
  var plain = History.new(), history = History.new()
  for version in versions { plain.add(version) }
  for version in reverse versions[..middle] { history.add_older(version) }
  for version in versions[middle..] { history.add(version) }
  expect history.pairs == plain.pairs and plain.pairs.size == 3
}

expect in_order([10, 2, 10, 1, 2]) == [1, 2, 10]
