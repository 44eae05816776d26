// Crawls with `--last`, which check only each subject's newest pairs.
import server/scenarios { Behavior, CommandResult, FakeResponse, Peers, set_peer_behavior }
import ../schemas { int, long, record }
import ./fake_registry {
  FakeRegistry, Version, bare, deleted, numbered, order, run_crawl, run_fetching, two_equal_orders,
  with_registry,
}

with scenarios, Peers = FakeRegistry {}

// The one break is between the two oldest versions of orders.
fn with_old_break(scene: fn()) {
  Peers.per_second = 1000
  subjects: [(Text, List<Version>)] = [
    ("orders", [order(long), order(int), order(int), order(int)]),
    ("users", two_equal_orders),
  ]
  with_registry(subjects, scene)
}

const newest_pairs_report = """
  orders v3 -> v4: compatible
  users v1 -> v2: compatible
  2 subjects, 2 pairs: 2 compatible, 0 incompatible, 0 undecided. Limited by --last 1.\n
  """

test "an older pair isn't fetched, reported or counted, and doesn't decide the exit code" {
  with_old_break(() => {
    expect run_fetching(["orders/3", "orders/4", "users/1", "users/2"], "--last 1")
      == CommandResult { stdout: newest_pairs_report }
  })
}

test "a subject with no more pairs than --last has all of them checked" {
  count = each(3, 50, Int.max_value())
  stdout = """
    orders v1 -> v2: INCOMPATIBLE backward
      backward: Order.id: written as long, but read as int
    orders v2 -> v3: compatible
    orders v3 -> v4: compatible
    users v1 -> v2: compatible
    2 subjects, 4 pairs: 3 compatible, 1 incompatible, 0 undecided. Limited by --last {count}.\n
    """
  with_old_break(() => {
    expect run_fetching(
      ["orders/1", "orders/2", "orders/3", "orders/4", "users/1", "users/2"],
      "--last {count}",
    ) == CommandResult { exit_code: 1, stdout }
  })
}

test "the newest versions are those with the highest numbers" {
  Peers.odd_replies["subjects/orders/versions"] = [FakeResponse { body: "[10, 2, 9]" }]
  with_old_break(() => {
    Peers.subjects["orders"] = numbered(List.filled(9, order(long)) + [order(int)])
    run = run_fetching(["orders/9", "orders/10", "users/1", "users/2"], "--last 1")
    expect run.exit_code == 1
    expect run.stdout.lines().filter(line => line.starts_with("orders"))
      == ["orders v9 -> v10: INCOMPATIBLE backward"]
  })
}

test "an unreadable version only matters if it's in one of the newest pairs" {
  with_old_break(() => {
    body = `{"version": 2, "schema": "message Order {}", "schemaType": "PROTOBUF"}`
    set_peer_behavior("registry", Behavior { path: "/subjects/orders/versions/2", body })
    expect run_crawl("--last 1") == CommandResult { stdout: newest_pairs_report }

    stdout = """
      orders v2 -> v3: UNDECIDED
        v2: it's a PROTOBUF schema, and only Avro is read
      orders v3 -> v4: compatible
      users v1 -> v2: compatible
      2 subjects, 3 pairs: 2 compatible, 0 incompatible, 1 undecided. Limited by --last 2. The check is INCOMPLETE.\n
      """
    expect run_crawl("--last 2") == CommandResult { exit_code: 3, stdout }
  })
}

test "the next older version takes the place of one that's been deleted" {
  (number, pair) = each((4, "v2 -> v3"), (3, "v2 -> v4"))
  with_old_break(() => {
    Peers.subjects["orders"][number] = deleted
    expect run_fetching(["orders/2", "orders/3", "orders/4", "users/1", "users/2"], "--last 1")
      == CommandResult { stdout: newest_pairs_report.replace("v3 -> v4", pair) }
  })
}

test "a reference is followed to a version that's in none of the newest pairs" {
  user = order(`"Id"`).referring_to([("ids", 1)])
  with_old_break(() => {
    Peers.subjects["ids"] = numbered(List.filled(3, bare(record("Id", []))))
    Peers.subjects["users"] = numbered([user, user])
    fetches: [Text] = ["ids/1", "ids/2", "ids/3", "orders/3", "orders/4", "users/1", "users/2"]
    expect run_fetching(fetches, "--last 1").exit_code == 0
  })
}

test "nothing is sent unless --last is a whole number of 1 or more" {
  with_old_break(() => {
    run = run_crawl("--last {each("0", "-1", "all", "1.5", "")}")
    expect run.exit_code == 2 and run.stderr.contains("--last") and Peers.arrivals.is_empty()
  })
}
