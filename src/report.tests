import ./compatibility { Problem }

const narrowed = Problem { place: "Order.id", cause: :type_change("long", "int") }
const missing = Problem { place: "Order.tax", cause: :missing_field("int") }

fn pairs_of(verdicts: [Verdict]) -> List<Pair> {
  List.filled_by(verdicts.size, i => Pair { older: i + 1, newer: i + 2, verdict: verdicts[i] })
}

test "each pair has a line, with its reasons below it" {
  var report = Report.new()
  pairs = pairs_of([
    :decided([], []),
    :decided([narrowed], []),
    :decided([], [narrowed]),
    :decided([missing], [narrowed]),
    :undecided(["v6: it's broken"]),
  ])
  expect report.add_subject("orders", pairs).lines() == [
    "orders v1 -> v2: compatible",
    "orders v2 -> v3: INCOMPATIBLE backward",
    "  backward: Order.id: written as long, but read as int",
    "orders v3 -> v4: INCOMPATIBLE forward",
    "  forward: Order.id: written as long, but read as int",
    "orders v4 -> v5: INCOMPATIBLE backward and forward",
    "  backward: Order.tax: not written, but read as int with no default",
    "  forward: Order.id: written as long, but read as int",
    "orders v5 -> v6: UNDECIDED",
    "  v6: it's broken",
  ]
  expect report.summary(none)
    == "1 subject, 5 pairs: 1 compatible, 3 incompatible, 1 undecided. The check is INCOMPLETE.\n"
}

test "the exit code is that of the worst thing so far" {
  var report = Report.new()
  _ = report.add_subject("a", pairs_of([:decided([], [])]))
  expect report.exit_code() == :compatible
  _ = report.add_subject("b", pairs_of([:decided([], [missing]), :decided([], [])]))
  expect report.exit_code() == :incompatible
  expect report.add_gap(:subject("c"), "it's down") == "NOT CHECKED: subject c: it's down\n"
  expect report.exit_code() == :incomplete
}

test "a name can't forge a line" {
  var report = Report.new()
  expect report.add_subject("a\nb", pairs_of([:decided([], [])]))
    == "a\u{FFFD}b v1 -> v2: compatible\n"
}
