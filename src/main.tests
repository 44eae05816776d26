// These tests run the real main against a fake registry, on a simulated network and clock.
import json
import server/scenarios {
  Behavior, CommandResult, FakeResponse, PeerRequest, Peers, checkpoint, move_clock, peer_address,
  run_command, set_peer, set_peer_behavior, set_peer_deadline, wait,
}
import ./pages { Pager, Reply, in_rotation }
import ./schemas { field, int, long, null, plus, record, string, union }

with scenarios

// ## The fake registry

// Every request has to keep to the limit, and to any pause. An empty schema stands for a
// version that's deleted after it's listed, and a subject with no versions is deleted too.
shared type FakeRegistry {
  subjects: Map<Text, List<Text>> = Map(),
  references: Map<Text, Text> = Map(),  // JSON, by the schema that has them
  per_second: Int = 3,
  arrivals: List<Moment> = [],
  paused_until: Moment = Moment.epoch(),
  throttled: List<Int> = [],  // which requests get a 429, counting from 1
  repeated: List<Int> = [],   // which requests for a page get the last page again
  last_page: Text = "",
  schema_type: Text? = none,  // JSON that's sent with every version
  pager: Pager? = none,  // gives pages of the size that's asked for, in place of `page`
  newcomers: Size = 0,  // how many of the first subjects the pager leaves out at first
  newcomers_at: Size = 0,  // and for how many pages
  odd_lists: List<FakeResponse> = [],  // the first replies to requests for a list of versions
  lists_asked: List<Size> = [],  // where those requests are in `arrivals`, whatever they got
  versions_asked: List<Text> = [],  // the requests for single versions, such as "orders/2"
  money_replies: List<FakeResponse> = [],  // the first replies to requests for money v1
  money_asked: List<Size> = [],  // where those requests are in `arrivals`, whatever they got
}

FakeRegistry is Peers {
  fn respond(edit self, request: PeerRequest) -> FakeResponse {
    expect request.at >= @paused_until
    if @arrivals.size >= @per_second {
      expect request.at - @arrivals[@arrivals.size - @per_second] >= 1s
    }

    @arrivals.push(request.at)
    if @throttled.has(@arrivals.size) {
      @paused_until = request.at + 90s
      return FakeResponse { status: 429, headers: [("retry-after", "90")] }
    }

    match request.route {
      ["GET", "subjects"] => {
        if edit @pager is some(pager) {
          (offset, limit) = (number_in(request, "offset"), number_in(request, "limit"))
          listed = @subjects.keys()[if pager.sent.size < @newcomers_at { @newcomers } else { 0 }..]
          return FakeResponse { body: json.encode(pager.answer(listed, offset, limit)) }
        }

        repeats = @repeated.has(@arrivals.size) and not @last_page.is_empty()
        if not repeats { @last_page = page(@subjects.keys(), request) }
        FakeResponse { body: @last_page }
      }
      ["GET", "subjects", subject, "versions"] => {
        @lists_asked.push(@arrivals.size - 1)
        @odd_lists.get(@lists_asked.size - 1) else version_list(@subjects[subject].size)
      }
      ["GET", "subjects", subject, "versions", digits] => {
        number = digits.to_int() else panic("a version is a number")
        @versions_asked.push("{subject}/{number}")
        if subject == "money" and number == 1 {
          @money_asked.push(@arrivals.size - 1)
          if @money_replies.get(@money_asked.size - 1) is some(reply) { return reply }
        }

        schema = @subjects[subject][number - 1]
        reply = stored(number, schema, @references.get(schema) else "[]")
        kind = @schema_type else return reply
        FakeResponse { ..reply, body: plus(reply.body, "schemaType", kind) }
      }
      else => FakeResponse { status: 404 }
    }
  }
}

with Peers = FakeRegistry {}

fn number_in(request: PeerRequest, name: Str) -> Int {
  request.query[name].to_int() else panic("an offset or a limit is a number")
}

// Each page has three names, and begins one earlier than it should.
fn page(names: [Text], request: PeerRequest) -> Text {
  offset = number_in(request, "offset")
  json.encode(copy names[(offset - 1).clamp(0, names.size)..].first_items(3))
}

// The numbers come newest first, and each comes twice.
fn version_list(count: Int) -> FakeResponse {
  if count == 0 {
    return FakeResponse { status: 404, body: `{"error_code": 40401}` }
  }

  FakeResponse { body: json.encode(List.filled_by(2 * count, i => count - i % count)) }
}

fn stored(number: Int, schema: Str, references: Str) -> FakeResponse {
  if schema.is_empty() {
    return FakeResponse { status: 404, body: `{"error_code": 40402}` }
  }

  reply = json.object().int("version", number).text("schema", schema).raw("references", references)
  FakeResponse { body: reply.finish() }
}

fn with_registry(subjects: [(Text, List<Text>)], scene: fn()) {
  Peers.subjects = Map.of_pairs(subjects)
  variables: [Str] = ["REGISTRY_URL={peer_address("registry")}", "REGISTRY_KEY=placeholder-key"]
  scenarios.run(main, autostart: false, settings: variables, scene)
}

fn run_crawl() -> CommandResult { run_command("--limit 3") }
fn order(total: Str) -> Text { record("Order", [field("total", total)]) }

// ## Tests

// ## Odd replies to the request for a subject's versions

fn order_with_id(id: Str) -> Text { record("Order", [field("id", id)]) }

// ## Only the newest pairs

fn references_to(targets: [(Text, Int)]) -> Text {
  json.raw_list(targets.map(((subject, version)) => {
    json.object().text("subject", subject).int("version", version).finish()
  }))
}

fn orders_with_ids(ids: [Str]) -> List<Text> { ids.map(id => order_with_id(id)) }

// The one break is between the two oldest versions of orders.
fn with_old_break(scene: fn()) {
  Peers.per_second = 1000
  subjects: [(Text, List<Text>)] = [
    ("orders", orders_with_ids([long, int, int, int])),
    ("users", orders_with_ids([long, long])),
  ]
  with_registry(subjects, scene)
}

// Runs a crawl, whose requests for single versions have to be just these.
fn run_last(count: Int, fetches: [Text]) -> CommandResult {
  Peers.versions_asked = []
  run = run_command("--limit 1000 --last {count}")
  expect Peers.versions_asked.sorted() == fetches.sorted()
  run
}

const newest_pairs_report = """
  orders v3 -> v4: compatible
  users v1 -> v2: compatible
  2 subjects, 2 pairs: 2 compatible, 0 incompatible, 0 undecided. Limited by --last 1.\n
  """

test "an older pair isn't fetched, reported or counted, and doesn't decide the exit code" {
  with_old_break(() => {
    expect run_last(1, ["orders/3", "orders/4", "users/1", "users/2"])
      == CommandResult { stdout: newest_pairs_report }
  })
}

test "a subject with no more pairs than --last has all of them checked" {
  count = each(3, 50, Int.max_value())
  stdout = """
    orders v1 -> v2: INCOMPATIBLE backward
      backward: Order.id: written as long, but read as int
    orders v2 -> v3: compatible
    orders v3 -> v4: compatible
    users v1 -> v2: compatible
    2 subjects, 4 pairs: 3 compatible, 1 incompatible, 0 undecided. Limited by --last {count}.\n
    """
  with_old_break(() => {
    expect run_last(count, ["orders/1", "orders/2", "orders/3", "orders/4", "users/1", "users/2"])
      == CommandResult { exit_code: 1, stdout }
  })
}

test "the newest versions are those with the highest numbers" {
  Peers.odd_lists = [FakeResponse { body: "[10, 2, 9]" }]
  with_old_break(() => {
    Peers.subjects["orders"] = List.filled(9, order_with_id(long)) + [order_with_id(int)]
    run = run_last(1, ["orders/9", "orders/10", "users/1", "users/2"])
    expect run.exit_code == 1
    expect run.stdout.lines().filter(line => line.starts_with("orders"))
      == ["orders v9 -> v10: INCOMPATIBLE backward"]
  })
}

test "an unreadable version only matters if it's in one of the newest pairs" {
  with_old_break(() => {
    body = `{"version": 2, "schema": "message Order {}", "schemaType": "PROTOBUF"}`
    set_peer_behavior("registry", Behavior { path: "/subjects/orders/versions/2", body })
    expect run_command("--limit 1000 --last 1") == CommandResult { stdout: newest_pairs_report }

    stdout = """
      orders v2 -> v3: UNDECIDED
        v2: it's a PROTOBUF schema, and only Avro is read
      orders v3 -> v4: compatible
      users v1 -> v2: compatible
      2 subjects, 3 pairs: 2 compatible, 0 incompatible, 1 undecided. Limited by --last 2. The check is INCOMPLETE.\n
      """
    expect run_command("--limit 1000 --last 2") == CommandResult { exit_code: 3, stdout }
  })
}

test "the next older version takes the place of one that's been deleted" {
  (deleted, pair) = each((4, "v2 -> v3"), (3, "v2 -> v4"))
  with_old_break(() => {
    Peers.subjects["orders"][deleted - 1] = ""
    expect run_last(1, ["orders/2", "orders/3", "orders/4", "users/1", "users/2"])
      == CommandResult { stdout: newest_pairs_report.replace("v3 -> v4", pair) }
  })
}

test "a reference is followed to a version that's in none of the newest pairs" {
  schema = record("Order", [field("id", `"Id"`)])
  Peers.references[schema] = references_to([("ids", 1)])
  with_old_break(() => {
    Peers.subjects["ids"] = List.filled(3, record("Id", []))
    Peers.subjects["users"] = [schema, schema]
    fetches: [Text] = ["ids/1", "ids/2", "ids/3", "orders/3", "orders/4", "users/1", "users/2"]
    expect run_last(1, fetches).exit_code == 0
  })
}

test "nothing is sent unless --last is a whole number of 1 or more" {
  with_old_break(() => {
    run = run_command("--limit 1000 --last {each("0", "-1", "all", "1.5", "")}")
    expect run.exit_code == 2 and run.stderr.contains("--last") and Peers.arrivals.is_empty()
  })
}

// ## Whole crawls against a model

table Stored | schema: Str {
  narrow     | int
  wide       | long
  deleted    | ""
  broken     | `"Order"`
}

type Versions = List<Stored> where it.size <= 5
type Subjects = List<Versions> where it.size <= 4
type Arrival = Int where 1 <= it <= 30

fn expected_verdict(older: Stored, newer: Stored) -> Str {
  match (older, newer) {
    (:broken, _) | (_, :broken) => "UNDECIDED"
    (:narrow, :wide) => "INCOMPATIBLE forward"
    (:wide, :narrow) => "INCOMPATIBLE backward"
    else => "compatible"
  }
}

fn expected_pairs(subject: Str, versions: [Stored]) -> List<Text> {
  kept = List.filled_by(versions.size, i => i).filter(i => versions[i] != :deleted)
  List.filled_by(max(kept.size - 1, 0), i => {
    (older, newer) = (kept[i], kept[i + 1])
    "{subject} v{older + 1} -> v{newer + 1}: {expected_verdict(versions[older], versions[newer])}"
  })
}

fn expect_pairs(run: CommandResult, expected: [Text]) {
  incompatible = expected.count(line => line.contains("INCOMPATIBLE"))
  undecided = expected.count(line => line.contains("UNDECIDED"))
  expect run.stdout.lines().filter(line => line.starts_with("s")).map(line => Text(line))
    == expected
  expect run.stdout.contains(
    ": {expected.size - incompatible - undecided} compatible, {incompatible} incompatible, {undecided} undecided."
  )
  is_incomplete = undecided > 0 or Peers.subjects.is_empty()
  expect run.exit_code == if is_incomplete { 3 } else if incompatible > 0 { 1 } else { 0 }
}

test "any small registry gets the model's pairs and exit code" (
  subjects: Subjects,
  throttled: [Arrival; 2],
) {
  var stored = List<(Text, List<Text>)>(), expected = List<Text>()
  for i, versions in subjects {
    stored.push(("s{i}", versions.map(version => Text(version.schema))))
    expected.append(expected_pairs("s{i}", versions))
  }

  Peers.throttled = copy throttled[..]
  with_registry(stored, () => expect_pairs(run_crawl(), expected))
}

type Last = Int where 1 <= it <= 5

// A version is needed unless enough newer ones exist to make all of the pairs.
fn expected_fetches(subject: Str, versions: [Stored], last: Int) -> List<Text> {
  if versions.size == 1 { return [] }
  List
    .filled_by(versions.size, i => i + 1)
    .filter(number => versions[number..].count(newer => newer != :deleted) <= last)
    .map(number => "{subject}/{number}")
}

test "with --last, any small registry gets the model's newest pairs, and no other requests" (
  subjects: Subjects,
  last: Last,
) {
  var stored = List<(Text, List<Text>)>(), expected = List<Text>(), fetches = List<Text>()
  for i, versions in subjects {
    stored.push(("s{i}", versions.map(version => Text(version.schema))))
    expected.extend(expected_pairs("s{i}", versions).last_items(last))
    fetches.append(expected_fetches("s{i}", versions, last))
  }

  Peers.per_second = 1000
  with_registry(stored, () => expect_pairs(run_last(last, fetches), expected))
}
