// These tests run the real main against a fake registry, on a simulated network and clock.
import json
import time
import server/scenarios {
  Behavior, CommandResult, FakeResponse, PeerRequest, Peers, checkpoint, move_clock, peer_address,
  run_command, set_peer, set_peer_behavior, set_peer_deadline, wait,
}
import ./pages { Pager, Reply, in_rotation }
import ./schemas { field, int, long, null, plus, record, string, union }

with scenarios

// ## The fake registry

// Every request has to keep to the limit, and to any pause. An empty schema stands for a
// version that's deleted after it's listed, and a subject with no versions is deleted too.
shared type FakeRegistry {
  subjects: Map<Text, List<Text>> = Map(),
  references: Map<Text, Text> = Map(),  // JSON, by the schema that has them
  per_second: Int = 3,
  arrivals: List<Moment> = [],
  paused_until: Moment = Moment.epoch(),
  throttled: List<Int> = [],  // which requests get a 429, counting from 1
  repeated: List<Int> = [],   // which requests for a page get the last page again
  last_page: Text = "",
  schema_type: Text? = none,  // JSON that's sent with every version
  pager: Pager? = none,  // gives pages of the size that's asked for, in place of `page`
  newcomers: Size = 0,  // how many of the first subjects the pager leaves out at first
  newcomers_at: Size = 0,  // and for how many pages
  odd_lists: List<FakeResponse> = [],  // the first replies to requests for a list of versions
  lists_asked: List<Size> = [],  // where those requests are in `arrivals`, whatever they got
  versions_asked: List<Text> = [],  // the requests for single versions, such as "orders/2"
  money_replies: List<FakeResponse> = [],  // the first replies to requests for money v1
  money_asked: List<Size> = [],  // where those requests are in `arrivals`, whatever they got
}

FakeRegistry is Peers {
  fn respond(edit self, request: PeerRequest) -> FakeResponse {
    expect request.at >= @paused_until
    if @arrivals.size >= @per_second {
      expect request.at - @arrivals[@arrivals.size - @per_second] >= 1s
    }

    @arrivals.push(request.at)
    if @throttled.has(@arrivals.size) {
      @paused_until = request.at + 90s
      return FakeResponse { status: 429, headers: [("retry-after", "90")] }
    }

    match request.route {
      ["GET", "subjects"] => {
        if edit @pager is some(pager) {
          (offset, limit) = (number_in(request, "offset"), number_in(request, "limit"))
          listed = @subjects.keys()[if pager.sent.size < @newcomers_at { @newcomers } else { 0 }..]
          return FakeResponse { body: json.encode(pager.answer(listed, offset, limit)) }
        }

        repeats = @repeated.has(@arrivals.size) and not @last_page.is_empty()
        if not repeats { @last_page = page(@subjects.keys(), request) }
        FakeResponse { body: @last_page }
      }
      ["GET", "subjects", subject, "versions"] => {
        @lists_asked.push(@arrivals.size - 1)
        @odd_lists.get(@lists_asked.size - 1) else version_list(@subjects[subject].size)
      }
      ["GET", "subjects", subject, "versions", digits] => {
        number = digits.to_int() else panic("a version is a number")
        @versions_asked.push("{subject}/{number}")
        if subject == "money" and number == 1 {
          @money_asked.push(@arrivals.size - 1)
          if @money_replies.get(@money_asked.size - 1) is some(reply) { return reply }
        }

        schema = @subjects[subject][number - 1]
        reply = stored(number, schema, @references.get(schema) else "[]")
        kind = @schema_type else return reply
        FakeResponse { ..reply, body: plus(reply.body, "schemaType", kind) }
      }
      else => FakeResponse { status: 404 }
    }
  }
}

with Peers = FakeRegistry {}

fn number_in(request: PeerRequest, name: Str) -> Int {
  request.query[name].to_int() else panic("an offset or a limit is a number")
}

// Each page has three names, and begins one earlier than it should.
fn page(names: [Text], request: PeerRequest) -> Text {
  offset = number_in(request, "offset")
  json.encode(copy names[(offset - 1).clamp(0, names.size)..].first_items(3))
}

// The numbers come newest first, and each comes twice.
fn version_list(count: Int) -> FakeResponse {
  if count == 0 {
    return FakeResponse { status: 404, body: `{"error_code": 40401}` }
  }

  FakeResponse { body: json.encode(List.filled_by(2 * count, i => count - i % count)) }
}

fn stored(number: Int, schema: Str, references: Str) -> FakeResponse {
  if schema.is_empty() {
    return FakeResponse { status: 404, body: `{"error_code": 40402}` }
  }

  reply = json.object().int("version", number).text("schema", schema).raw("references", references)
  FakeResponse { body: reply.finish() }
}

fn with_registry(subjects: [(Text, List<Text>)], scene: fn()) {
  Peers.subjects = Map.of_pairs(subjects)
  variables: [Str] = ["REGISTRY_URL={peer_address("registry")}", "REGISTRY_KEY=placeholder-key"]
  scenarios.run(main, autostart: false, settings: variables, scene)
}

fn run_crawl() -> CommandResult { run_command("--limit 3") }
fn order(total: Str) -> Text { record("Order", [field("total", total)]) }

// ## Tests

// ## Odd replies to the request for a subject's versions

fn order_with_id(id: Str) -> Text { record("Order", [field("id", id)]) }

// Crawls a registry whose one pair is incompatible, from 13:00:00 on 7 January 2027.
fn expect_right_report(odd_lists: [FakeResponse], options: Str = "") -> CommandResult {
  var run = CommandResult {}
  Peers.per_second = 1000
  Peers.odd_lists = odd_lists
  with_registry([("orders", [order_with_id(long), order_with_id(int)])], () => {
    move_clock(one_o_clock() - Clock.now())
    run = run_command("--limit 1000 {options}")
  })

  expect run.exit_code == 1
  expect run.stdout.lines() == [
    "orders v1 -> v2: INCOMPATIBLE backward",
    "  backward: Order.id: written as long, but read as int",
    "1 subject, 1 pair: 0 compatible, 1 incompatible, 0 undecided.",
  ]
  run
}

fn one_o_clock() -> Moment {
  time.parse("2027-01-07T13:00:00Z") else panic("this is a valid time")
}

// Whether the request after this one for a list of versions waited that long, and little longer.
fn is_followed_by_pause(list: Int, duration: Duration) -> Bool {
  at = Peers.lists_asked[list]
  duration <= Peers.arrivals[at + 1] - Peers.arrivals[at] < duration + 100ms
}

fn asking_to_wait(status: Int, value: Str) -> FakeResponse {
  FakeResponse { status, headers: [("retry-after", value)], body: "[1, 2]" }
}

test "of several numbers in one Retry-After, the largest counts" {
  (status, value) = each((429, "3, 3"), (429, "2,3"), (200, "3, 2"))
  _ = expect_right_report([asking_to_wait(status, value)])
  expect is_followed_by_pause(0, 3s)
}

test "a date in UTC or ISO form is waited for" {
  value = each("Thu, 07 Jan 2027 13:00:04 UTC", "2027-01-07T13:00:04Z", "2027-01-07T08:00:04-05:00")
  var reply = asking_to_wait(429, value)
  reply.headers.push(("date", "Thu, 07 Jan 2027 13:00:00 GMT"))
  _ = expect_right_report([reply])
  expect 4s <= Peers.arrivals[Peers.lists_asked[0] + 1] - one_o_clock() < 4.1s
}

test "a Retry-After that can't be read is quoted, and pauses for five minutes or a longer period" {
  value = each("soon", "")
  (options, duration) = each(("", 5m), ("--per 10m", 10m))
  run = expect_right_report([asking_to_wait(each(429, 200), value)], options)
  expect is_followed_by_pause(0, duration)
  expect run.stderr.lines().filter(line => line.contains("Retry-After"))
    == ["the registry's Retry-After \"{value}\" can't be read, so pausing for {duration}"]
}

test "a 429 that asks for no wait still gets a second" {
  _ = expect_right_report([asking_to_wait(429, "0")])
  expect is_followed_by_pause(0, 1s)
}

const no_versions = FakeResponse { body: "[]" }

test "an empty list of versions is asked for again, a second later" {
  _ = expect_right_report([no_versions, no_versions, FakeResponse { body: "[1, 2]" }])
  expect is_followed_by_pause(0, 1s) and is_followed_by_pause(1, 1s)
}

test "an empty list doesn't shorten a pause, and a retry doesn't count as an empty list" {
  empty = FakeResponse { ..asking_to_wait(200, "3"), body: "[]" }
  _ = expect_right_report([empty, asking_to_wait(429, "2"), FakeResponse { status: 500 }, empty])
  expect is_followed_by_pause(0, 3s) and is_followed_by_pause(3, 3s)
}

fn crawl_orders_and_users(lists_of_orders: [FakeResponse]) -> CommandResult {
  var run = CommandResult {}
  Peers.per_second = 1000
  Peers.odd_lists = lists_of_orders
  subjects: [(Text, List<Text>)] = [
    ("orders", [order_with_id(long), order_with_id(int)]),
    ("users", [int, int]),
  ]
  with_registry(subjects, () => {
    since = checkpoint()
    run = run_command("--limit 1000")
    calls = since.outgoing_calls("GET /subjects/orders/versions")
    expect calls.count(call => not call.contains("/versions/")) == lists_of_orders.size
  })

  run
}

test "after three empty lists a subject is named as not checked, and the crawl goes on" {
  run = crawl_orders_and_users([no_versions, no_versions, no_versions])
  expect run.exit_code == 3 and is_followed_by_pause(2, 0s)
  expect run.stdout.lines() == [
    "NOT CHECKED: subject orders: the registry lists no versions",
    "users v1 -> v2: compatible",
    "1 subject, 1 pair: 1 compatible, 0 incompatible, 0 undecided. The check is INCOMPLETE.",
  ]
}

test "a subject that's deleted after an empty list is left out" {
  run = crawl_orders_and_users([no_versions, version_list(0)])
  expect run.exit_code == 0
  expect run.stdout.lines() == [
    "users v1 -> v2: compatible",
    "1 subject, 1 pair: 1 compatible, 0 incompatible, 0 undecided.",
  ]
}

// ## References

fn references_to(targets: [(Text, Int)]) -> Text {
  json.raw_list(targets.map(((subject, version)) => {
    json.object().text("subject", subject).int("version", version).finish()
  }))
}

test "a change in a referenced type breaks the subjects that use it" {
  tax = record("Tax", [field("due", `"Money"`)])
  before = order(`"Money"`)
  after = record("Order", [field("total", `"Money"`), field("tax", `"Tax"`)])
  Peers.references[before] = references_to([("money", 1)])
  Peers.references[tax] = references_to([("money", 2)])
  Peers.references[after] = references_to([("tax", 1), ("money", 2)])
  money = [long, int].map(cents => record("Money", [field("cents", cents)]))
  with_registry([("money", money), ("orders", [before, after, after]), ("tax", [tax])], () => {
    since = checkpoint()
    expect run_crawl().stdout.lines()[2..6] == [
      "orders v1 -> v2: INCOMPATIBLE backward",
      "  backward: Order.tax: not written, but read as record Tax with no default",
      "  backward: Money.cents: written as long, but read as int",
      "orders v2 -> v3: compatible",
    ]
    expect since.outgoing_calls("GET /subjects/tax/versions/1").size == 1
  })
}

test "a reference that's missing or circular leaves the pair undecided" {
  (target, reason) = each(
    ("gone", "its reference gone v1: it doesn't exist"),
    ("orders", "invalid Avro: the type Money isn't defined"),
  )
  schema = order(`"Money"`)
  Peers.references[schema] = references_to([(target, 1)])
  with_registry([("gone", [""]), ("orders", [schema, order(int)])], () => {
    expect run_crawl().stdout.starts_with("orders v1 -> v2: UNDECIDED\n  v1: {reason}\n")
  })
}

const server_error = FakeResponse { status: 500 }

// Each of these subjects has three equal versions that refer to money v1, its only version.
fn crawl_users_of_money(names: [Text], money_replies: [FakeResponse]) -> CommandResult {
  var run = CommandResult {}
  schema = order(`"Money"`)
  Peers.per_second = 1000
  Peers.references[schema] = references_to([("money", 1)])
  Peers.money_replies = money_replies
  var subjects: List<(Text, List<Text>)> = [("money", [record("Money", [])])]
  for name in names { subjects.push((name, List.filled(3, schema))) }
  with_registry(subjects, () => {
    process = scenarios.start_command("--limit 1000")
    exit_code = process.wait_for_exit(1h) else panic("the crawl didn't end")
    run = CommandResult { exit_code, stdout: process.stdout() }
  })

  run
}

fn pairs_in(run: CommandResult) -> List<Text> {
  run.stdout.lines().filter(line => line.contains(" -> ")).map(line => Text(line))
}

test "a reference that has used up its attempts gets just one for each later version" {
  run = crawl_users_of_money(["orders"], List.filled(100, server_error))
  expect run.exit_code == 3 and Peers.money_asked.size == 10
  expect pairs_in(run) == ["orders v1 -> v2: UNDECIDED", "orders v2 -> v3: UNDECIDED"]
}

test "a reference that comes back is used from then on" {
  run = crawl_users_of_money(["orders"], List.filled(8, server_error))
  expect run.exit_code == 3 and Peers.money_asked.size == 9
  expect pairs_in(run) == ["orders v1 -> v2: UNDECIDED", "orders v2 -> v3: compatible"]
}

table Setback      | status: Int | pause: Duration? | is_failure: Bool {
  error            | 500         | none             | true
  dropped          | 0           | none             | true
  error_with_pause | 500         | 20s              | true
  throttled        | 429         | 20s              | false
  refused          | 400         | none             | false
}

type Errors = Int where 0 <= it <= 9  // in a row, before another setback
type Setbacks = List<(Errors, Setback)> where it.size <= 4

fn Setback.reply(self) -> FakeResponse {
  pause = @pause else return FakeResponse { status: @status }
  asking_to_wait(@status, "{pause.seconds()}")
}

test "however a shared reference fails, only one version waits out all of its retries" (
  setbacks: Setbacks,
) {
  script = setbacks.flat_map(((errors, setback)) => List.filled(errors, Setback.error) + [setback])
  run = crawl_users_of_money(["a", "b"], script.map(setback => setback.reply()))

  // `unread` counts how many of the six versions have given up on it.
  var asked = 0, attempts = 8, unread = 0, failures = 0
  for setback in script {
    if unread == 6 { break }
    if setback.is_failure { failures += 1 }
    if failures == attempts or setback == :refused {
      // The version gives up, and the crawl goes on as soon as the registry allows.
      at = Peers.money_asked[asked]
      if Peers.arrivals.get(at + 1) is some(next) {
        pause = setback.pause else 0s
        expect pause <= next - Peers.arrivals[at] < pause + 100ms
      }

      if failures == attempts { attempts = 1 }
      unread += 1
      failures = 0
    }

    asked += 1
  }

  expect Peers.money_asked.size == if unread == 6 { asked } else { asked + 1 }
  expect pairs_in(run).map(line => line.ends_with("UNDECIDED"))
    == [0, 1, 3, 4].map(older => older < unread)[..]
}

// ## When things go wrong

const two_subjects: List<(Text, List<Text>)> = [("a", [int, int]), ("b", [int, int])]

test "a version that can't be read leaves its pair undecided, and the crawl goes on" {
  (behavior, reason) = each(
    (
      Behavior { body: `{"version": 2, "schema": "\"Order\""}` },
      "invalid Avro: the type Order isn't defined",
    ),
    (
      Behavior { body: `{"version": 2, "schema": "", "schemaType": "PROTOBUF"}` },
      "it's a PROTOBUF schema, and only Avro is read",
    ),
    (
      Behavior { body: `{"version": 1, "schema": "\"int\""}` },
      "the registry sent version 1 instead",
    ),
    (Behavior { response: :status(404) }, "the registry answered with status 404"),
    (Behavior { response: :status(500) }, "the registry answered with status 500"),
  )
  with_registry(two_subjects, () => {
    set_peer_behavior("registry", Behavior { ..behavior, path: "/subjects/a/versions/2" })
    run = run_crawl()
    expect run.exit_code == 3
    expect run.stdout.lines() == [
      "a v1 -> v2: UNDECIDED",
      "  v2: {reason}",
      "b v1 -> v2: compatible",
      "2 subjects, 2 pairs: 1 compatible, 0 incompatible, 1 undecided. The check is INCOMPLETE.",
    ]
  })
}

test "a subject whose versions can't be listed is named, and the crawl goes on" {
  with_registry(two_subjects, () => {
    body = each("[1, -1]", `{"versions": []}`, "<html>", "null")
    set_peer_behavior("registry", Behavior { path: "/subjects/a/versions", body })
    run = run_crawl()
    expect run.exit_code == 3 and run.stdout.starts_with("NOT CHECKED: subject a: ")
    expect run.stdout.contains("\nb v1 -> v2: compatible\n")
  })
}

test "a subject's name can't send a request to another path" {
  with_registry([(each("..", "", "a/../b"), [int, int])], () => {
    since = checkpoint()
    run = run_crawl()
    expect run.exit_code == 3 and run.stdout.starts_with("NOT CHECKED: subject ")
    expect since.outgoing_calls("GET").all(call => call.contains("/subjects?"))
  })
}

const bad_name = "its name can't be used in a URL, since it's empty or would lead to another path"

test "a name that can't be asked for is said to be so in plain words" {
  with_registry([("./common.avsc", [int, int])], () => {
    run = run_crawl()
    expect run.exit_code == 3
    expect run.stdout.lines()[0] == "NOT CHECKED: subject ./common.avsc: {bad_name}"
  })
}

test "whatever a subject or a reference is named, it's checked or the reason is plain" {
  pieces: [Text] = ["", "a", ".", "..", "%2e", "..;", "\u{0}"]
  name = pieces[each(0..pieces.size)] + each("", "/a", "\\a", "/..")
  schema = order(long)
  Peers.references[schema] = references_to([(name, 1)])
  with_registry([(name, [int]), ("orders", [schema, order(int)])], () => {
    run = run_crawl()
    reasons = run.stdout.lines().filter(line => line.starts_with("NOT") or line.starts_with("  v"))
    expect reasons.all(line => line.ends_with(": {bad_name}")) and run.stderr == ""
    expect (run.exit_code, reasons.size) is (1, 0) | (3, 2)
  })
}

test "a refused key is never used again" {
  with_registry(two_subjects, () => {
    set_peer_behavior("registry", Behavior { path: "/subjects/a/versions", response: :status(403) })
    since = checkpoint()
    run = run_crawl()
    expect run.exit_code == 3 and since.outgoing_calls("GET /subjects/").size == 1
    expect run.stdout.starts_with(
      "NOT CHECKED: the rest of the registry: the registry answered with status 403\n"
    )
  })
}

test "the crawl stops if the registry is down" {
  with_registry(two_subjects, () => {
    set_peer("registry", :status(502))
    since = checkpoint()
    run = run_crawl()
    expect run.exit_code == 3 and since.outgoing_calls("GET").size == 16
    expect run.stdout.starts_with("NOT CHECKED: the rest of the registry: ")
  })
}

test "lost and failed requests don't change the report" {
  with_registry([("a", [long, int]), ("b", [int, int])], () => {
    expected = run_crawl()
    wait(1s)
    set_peer_deadline("registry", 0s)
    set_peer("registry", :flaky(30))
    run = run_crawl()
    expect run.stderr.contains("trying again")
    expect run.exit_code == 1 and run.stdout == expected.stdout
  })
}

test "a key that's refused for a reference stops the crawl too" {
  schema = order(`"Money"`)
  Peers.references[schema] = references_to([("money", 1)])
  with_registry([("a", [schema, schema]), ("money", [record("Money", [])])], () => {
    set_peer_behavior("registry", Behavior {
      path: "/subjects/money/versions/1",
      response: :status(401),
    })

    since = checkpoint()
    run = run_crawl()
    expect run.exit_code == 3 and run.stdout.starts_with("NOT CHECKED: the rest of the registry: ")
    expect since.outgoing_calls("GET").last() is some(call) and call.contains("/money/versions/1")
  })
}

// ## Only the newest pairs

fn orders_with_ids(ids: [Str]) -> List<Text> { ids.map(id => order_with_id(id)) }

// The one break is between the two oldest versions of orders.
fn with_old_break(scene: fn()) {
  Peers.per_second = 1000
  subjects: [(Text, List<Text>)] = [
    ("orders", orders_with_ids([long, int, int, int])),
    ("users", orders_with_ids([long, long])),
  ]
  with_registry(subjects, scene)
}

// Runs a crawl, whose requests for single versions have to be just these.
fn run_last(count: Int, fetches: [Text]) -> CommandResult {
  Peers.versions_asked = []
  run = run_command("--limit 1000 --last {count}")
  expect Peers.versions_asked.sorted() == fetches.sorted()
  run
}

const newest_pairs_report = """
  orders v3 -> v4: compatible
  users v1 -> v2: compatible
  2 subjects, 2 pairs: 2 compatible, 0 incompatible, 0 undecided. Limited by --last 1.\n
  """

test "an older pair isn't fetched, reported or counted, and doesn't decide the exit code" {
  with_old_break(() => {
    expect run_last(1, ["orders/3", "orders/4", "users/1", "users/2"])
      == CommandResult { stdout: newest_pairs_report }
  })
}

test "a subject with no more pairs than --last has all of them checked" {
  count = each(3, 50, Int.max_value())
  stdout = """
    orders v1 -> v2: INCOMPATIBLE backward
      backward: Order.id: written as long, but read as int
    orders v2 -> v3: compatible
    orders v3 -> v4: compatible
    users v1 -> v2: compatible
    2 subjects, 4 pairs: 3 compatible, 1 incompatible, 0 undecided. Limited by --last {count}.\n
    """
  with_old_break(() => {
    expect run_last(count, ["orders/1", "orders/2", "orders/3", "orders/4", "users/1", "users/2"])
      == CommandResult { exit_code: 1, stdout }
  })
}

test "the newest versions are those with the highest numbers" {
  Peers.odd_lists = [FakeResponse { body: "[10, 2, 9]" }]
  with_old_break(() => {
    Peers.subjects["orders"] = List.filled(9, order_with_id(long)) + [order_with_id(int)]
    run = run_last(1, ["orders/9", "orders/10", "users/1", "users/2"])
    expect run.exit_code == 1
    expect run.stdout.lines().filter(line => line.starts_with("orders"))
      == ["orders v9 -> v10: INCOMPATIBLE backward"]
  })
}

test "an unreadable version only matters if it's in one of the newest pairs" {
  with_old_break(() => {
    body = `{"version": 2, "schema": "message Order {}", "schemaType": "PROTOBUF"}`
    set_peer_behavior("registry", Behavior { path: "/subjects/orders/versions/2", body })
    expect run_command("--limit 1000 --last 1") == CommandResult { stdout: newest_pairs_report }

    stdout = """
      orders v2 -> v3: UNDECIDED
        v2: it's a PROTOBUF schema, and only Avro is read
      orders v3 -> v4: compatible
      users v1 -> v2: compatible
      2 subjects, 3 pairs: 2 compatible, 0 incompatible, 1 undecided. Limited by --last 2. The check is INCOMPLETE.\n
      """
    expect run_command("--limit 1000 --last 2") == CommandResult { exit_code: 3, stdout }
  })
}

test "the next older version takes the place of one that's been deleted" {
  (deleted, pair) = each((4, "v2 -> v3"), (3, "v2 -> v4"))
  with_old_break(() => {
    Peers.subjects["orders"][deleted - 1] = ""
    expect run_last(1, ["orders/2", "orders/3", "orders/4", "users/1", "users/2"])
      == CommandResult { stdout: newest_pairs_report.replace("v3 -> v4", pair) }
  })
}

test "a reference is followed to a version that's in none of the newest pairs" {
  schema = record("Order", [field("id", `"Id"`)])
  Peers.references[schema] = references_to([("ids", 1)])
  with_old_break(() => {
    Peers.subjects["ids"] = List.filled(3, record("Id", []))
    Peers.subjects["users"] = [schema, schema]
    fetches: [Text] = ["ids/1", "ids/2", "ids/3", "orders/3", "orders/4", "users/1", "users/2"]
    expect run_last(1, fetches).exit_code == 0
  })
}

test "nothing is sent unless --last is a whole number of 1 or more" {
  with_old_break(() => {
    run = run_command("--limit 1000 --last {each("0", "-1", "all", "1.5", "")}")
    expect run.exit_code == 2 and run.stderr.contains("--last") and Peers.arrivals.is_empty()
  })
}

// ## Whole crawls against a model

table Stored | schema: Str {
  narrow     | int
  wide       | long
  deleted    | ""
  broken     | `"Order"`
}

type Versions = List<Stored> where it.size <= 5
type Subjects = List<Versions> where it.size <= 4
type Arrival = Int where 1 <= it <= 30

fn expected_verdict(older: Stored, newer: Stored) -> Str {
  match (older, newer) {
    (:broken, _) | (_, :broken) => "UNDECIDED"
    (:narrow, :wide) => "INCOMPATIBLE forward"
    (:wide, :narrow) => "INCOMPATIBLE backward"
    else => "compatible"
  }
}

fn expected_pairs(subject: Str, versions: [Stored]) -> List<Text> {
  kept = List.filled_by(versions.size, i => i).filter(i => versions[i] != :deleted)
  List.filled_by(max(kept.size - 1, 0), i => {
    (older, newer) = (kept[i], kept[i + 1])
    "{subject} v{older + 1} -> v{newer + 1}: {expected_verdict(versions[older], versions[newer])}"
  })
}

fn expect_pairs(run: CommandResult, expected: [Text]) {
  incompatible = expected.count(line => line.contains("INCOMPATIBLE"))
  undecided = expected.count(line => line.contains("UNDECIDED"))
  expect run.stdout.lines().filter(line => line.starts_with("s")).map(line => Text(line))
    == expected
  expect run.stdout.contains(
    ": {expected.size - incompatible - undecided} compatible, {incompatible} incompatible, {undecided} undecided."
  )
  is_incomplete = undecided > 0 or Peers.subjects.is_empty()
  expect run.exit_code == if is_incomplete { 3 } else if incompatible > 0 { 1 } else { 0 }
}

test "any small registry gets the model's pairs and exit code" (
  subjects: Subjects,
  throttled: [Arrival; 2],
) {
  var stored = List<(Text, List<Text>)>(), expected = List<Text>()
  for i, versions in subjects {
    stored.push(("s{i}", versions.map(version => Text(version.schema))))
    expected.append(expected_pairs("s{i}", versions))
  }

  Peers.throttled = copy throttled[..]
  with_registry(stored, () => expect_pairs(run_crawl(), expected))
}

type Last = Int where 1 <= it <= 5

// A version is needed unless enough newer ones exist to make all of the pairs.
fn expected_fetches(subject: Str, versions: [Stored], last: Int) -> List<Text> {
  if versions.size == 1 { return [] }
  List
    .filled_by(versions.size, i => i + 1)
    .filter(number => versions[number..].count(newer => newer != :deleted) <= last)
    .map(number => "{subject}/{number}")
}

test "with --last, any small registry gets the model's newest pairs, and no other requests" (
  subjects: Subjects,
  last: Last,
) {
  var stored = List<(Text, List<Text>)>(), expected = List<Text>(), fetches = List<Text>()
  for i, versions in subjects {
    stored.push(("s{i}", versions.map(version => Text(version.schema))))
    expected.extend(expected_pairs("s{i}", versions).last_items(last))
    fetches.append(expected_fetches("s{i}", versions, last))
  }

  Peers.per_second = 1000
  with_registry(stored, () => expect_pairs(run_last(last, fetches), expected))
}
