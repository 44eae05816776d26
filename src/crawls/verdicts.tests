// What the report says of a registry that works.
import server/scenarios { CommandResult, Peers }
import ../pages { Pager }
import ../schemas { field, int, long, null, plus, record, string, union }
import ./fake_registry {
  FakeRegistry, Version, bare, only_users, order, run_crawl, two_ints, with_plain_registry,
  with_registry,
}

with scenarios, Peers = FakeRegistry {}

test "the report names the fields that break each pair" {
  subjects: [(Text, List<Version>)] = [
    ("orders", [order(int), order(long), order(long), order(string)]),
    ("lone", [bare(int)]),
    ("eu/café?", two_ints),
  ]
  with_registry(subjects, () => {
    run = run_crawl()
    expect run.exit_code == 1 and run.stderr == ""
    expect run.stdout.lines() == [
      "eu/café? v1 -> v2: compatible",
      "orders v1 -> v2: INCOMPATIBLE forward",
      "  forward: Order.id: written as long, but read as int",
      "orders v2 -> v3: compatible",
      "orders v3 -> v4: INCOMPATIBLE backward and forward",
      "  backward: Order.id: written as long, but read as string",
      "  forward: Order.id: written as string, but read as long",
      "3 subjects, 4 pairs: 2 compatible, 2 incompatible, 0 undecided.",
    ]
  })
}

test "an unusable default breaks the direction whose reader has the field" {
  id = field("id", long)
  note = plus(field("note", union([string, null])), "default", "null")
  (plain, noted) = (order(long), bare(record("Order", [id, note])))
  reason = "Order.note: not written, but read as union [string, null] with an unusable default"
  with_registry([("orders", [plain, noted, noted, plain])], () => {
    stdout = """
      orders v1 -> v2: INCOMPATIBLE backward
        backward: {reason}
      orders v2 -> v3: compatible
      orders v3 -> v4: INCOMPATIBLE forward
        forward: {reason}
      1 subject, 3 pairs: 1 compatible, 2 incompatible, 0 undecided.\n
      """
    expect run_crawl() == CommandResult { exit_code: 1, stdout }
  })
}

const untyped = Version { ..order(long), schema_type: "null" }

test "a schema type of null means Avro" {
  with_registry([("users", [untyped, untyped])], () => expect run_crawl() == only_users())
}

test "the summary's numbers are plain digits" {
  Peers.pager = Pager {}
  with_registry(pages.names(1000).map(name => (name, [untyped, untyped])), () => {
    run = run_crawl()
    expect run.exit_code == 0
    expect run.stdout.lines().last()
      == "1000 subjects, 1000 pairs: 1000 compatible, 0 incompatible, 0 undecided."
  })
}

test "an error type is compared as a record is" {
  error = bare(order(int).schema.replace(`"record"`, `"error"`))
  with_plain_registry([("orders", [order(long), error])], () => {
    stdout = """
      orders v1 -> v2: INCOMPATIBLE backward
        backward: Order.id: written as long, but read as int
      1 subject, 1 pair: 0 compatible, 1 incompatible, 0 undecided.\n
      """
    expect run_crawl() == CommandResult { exit_code: 1, stdout }
  })
}
