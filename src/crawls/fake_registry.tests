// The tests in this folder run the real main against this registry, on a simulated machine.
import json
import server/scenarios {
  CommandResult, FakeResponse, PeerRequest, Peers, peer_address, run_command,
}
import ../main
import ../pages { Pager }
import ../schemas { field, int, long, record }

with scenarios, Peers = FakeRegistry {}

// ## What a registry holds

// `schema_type` and `references` are JSON. A type of none is left out of the reply.
pub data Version { schema: Text, schema_type: Text? = none, references: Text = "[]" }

// This version is still listed, but has been deleted by the time that it's fetched.
pub const deleted = Version { schema: "" }

// A subject with no versions is likewise still listed, but has been deleted.
pub type Subjects = Map<Text, Map<Int, Version>>

pub fn order(id: Str) -> Version { Version { schema: record("Order", [field("id", id)]) } }
pub fn bare(schema: Str) -> Version { Version { schema } }

pub const two_equal_orders: List<Version> = [order(long), order(long)]
pub const two_ints: List<Version> = [bare(int), bare(int)]
pub const two_subjects: List<(Text, List<Version>)> = [("a", two_ints), ("b", two_ints)]

pub fn numbered(versions: [Version]) -> Map<Int, Version> {
  Map.of_pairs(List.filled_by(versions.size, i => (i + 1, versions[i])))
}

pub fn subjects_of(histories: [(Text, List<Version>)]) -> Subjects {
  Map.of_pairs(histories.map(((name, versions)) => (name, numbered(versions))))
}

// `name` is JSON, which every reference gets as its name.
pub fn Version.referring_to(self, targets: [(Text, Int)], name: Str? = none) -> Version {
  references = targets.map(((subject, version)) => {
    reference = json.object().text("subject", subject).int("version", version).finish()
    if name is some(given) { schemas.plus(reference, "name", given) } else { reference }
  })

  Version { ..self, references: json.raw_list(references) }
}

// The versions that generated tests choose from.
pub table Stored | schema: Str {
  narrow         | int
  wide           | long
  deleted        | ""
  broken         | `"Order"`
}

pub type Present = Stored where it is not :deleted

pub fn Stored.version(self) -> Version { bare(@schema) }

// ## Its replies

pub const too_many_requests = FakeResponse { status: 429 }
pub const subject_gone = FakeResponse { status: 404, body: `{"error_code": 40401}` }
pub const version_gone = FakeResponse { status: 404, body: `{"error_code": 40402}` }

pub fn Version.reply(self, number: Int) -> FakeResponse {
  if self == deleted { return version_gone }
  body = json.object()
    .int("version", number)
    .text("schema", @schema)
    .raw("references", @references)
    .finish()
  kind = @schema_type else return FakeResponse { body }
  FakeResponse { body: schemas.plus(body, "schemaType", kind) }
}

pub fn asking_to_wait(reply: FakeResponse, value: Str) -> FakeResponse {
  FakeResponse { ..reply, headers: reply.headers + [("retry-after", value)] }
}

// ## The registry

// A path has no query and no slash in front, as in "subjects/orders/versions/2".
pub data Arrival { path: Text, at: Moment }

// The registry comes to hold `subjects` once it has answered `after` more requests whose paths
// begin with `path`.
pub data Change { after: Size, path: Text, subjects: Subjects }

// A test fails if a request breaks the limit, or comes in the pause after one that was `throttled`.
//
// Unless a test says otherwise, it's awkward in ways that mustn't matter. A page has three names
// and begins one early, and a list of versions comes newest first, and then all over again.
pub shared type FakeRegistry {
  pub subjects: Subjects = Map(),
  pub change: Change? = none,
  pub pager: Pager = Pager { usual: :early(1), max_size: 3 },
  pub odd_replies: Map<Text, List<FakeResponse>> = Map(),  // the next replies to each path
  pub per_second: Int = 3,
  pub throttled: List<Int> = [],  // which requests get a 429 and a pause of 90s, counting from 1
  pub arrivals: List<Arrival> = [],
}

pub FakeRegistry is Peers {
  fn respond(edit self, request: PeerRequest) -> FakeResponse {
    expect request.route[0] == "GET" and @is_in_turn(request.at)
    path = request.route[1..].join("/")
    @arrivals.push(Arrival { path, at: request.at })
    if @throttled.has(@arrivals.size) { return asking_to_wait(too_many_requests, "90") }
    @count_toward_change(path)
    if edit @odd_replies.get(path) is some(replies) and not replies.is_empty() {
      return replies.remove(0)
    }

    @right_reply(request)
  }
}

fn FakeRegistry.is_in_turn(self, now: Moment) -> Bool {
  count = @arrivals.size
  if @throttled.has(count) and now - @arrivals[count - 1].at < 90s { return false }
  count < @per_second or now - @arrivals[count - @per_second].at >= 1s
}

fn FakeRegistry.count_toward_change(edit self, path: Str) {
  edit change = @change else return
  if not path.starts_with(change.path) { return }
  if change.after > 0 {
    change.after -= 1
  } else {
    @subjects = change.subjects
    @change = none
  }
}

fn FakeRegistry.right_reply(edit self, request: PeerRequest) -> FakeResponse {
  match request.route[1..] {
    ["subjects"] => {
      (offset, limit) = (number_in(request.query["offset"]), number_in(request.query["limit"]))
      FakeResponse { body: json.encode(@pager.answer(@subjects.keys(), offset, limit)) }
    }
    ["subjects", subject, ..] if @subjects[subject].is_empty() => subject_gone
    ["subjects", subject, "versions"] => {
      numbers = @subjects[subject].keys().reversed()
      FakeResponse { body: json.encode(numbers + numbers) }
    }
    ["subjects", subject, "versions", digits] => {
      number = number_in(digits)
      @subjects[subject][number].reply(number)
    }
    else => FakeResponse { status: 404 }
  }
}

fn number_in(digits: Str) -> Int { digits.to_int() else panic("the crawler sent a bad number") }

// ## Running crawls

pub fn with_registry(histories: [(Text, List<Version>)], scene: fn()) {
  Peers.subjects = subjects_of(histories)
  variables: [Str] = ["REGISTRY_URL={peer_address("registry")}", "REGISTRY_KEY=placeholder-key"]
  scenarios.run(main.main, autostart: false, settings: variables, scene)
}

// This one allows 1,000 requests a second, and its pages are right.
pub fn with_plain_registry(histories: [(Text, List<Version>)], scene: fn()) {
  Peers.per_second = 1000
  Peers.pager = Pager {}
  with_registry(histories, scene)
}

pub fn run_crawl(options: Str = "") -> CommandResult {
  run_command("--limit {Peers.per_second} {options}")
}

pub fn option_for(last: Int?) -> Text {
  if last is some(count) { "--last {count}" } else { "" }
}

// Runs a crawl, whose requests for single versions, such as "orders/2", have to be just these.
pub fn run_fetching(versions: [Text], options: Str) -> CommandResult {
  first = Peers.arrivals.size
  run = run_crawl(options)
  paths =
    Peers.arrivals[first..].map(arrival => arrival.path).filter(path => path.contains("/versions/"))
  expect paths.map(path => path.trim_prefix("subjects/").replace("/versions", "")).sorted()
    == versions.sorted()
  run
}

// What a crawl gives if its only subject is users, with two equal versions.
pub fn only_users(last: Int? = none) -> CommandResult {
  scope = if last is some(count) { " Limited by --last {count}." } else { "" }
  stdout = """
    users v1 -> v2: compatible
    1 subject, 1 pair: 1 compatible, 0 incompatible, 0 undecided.{scope}\n
    """
  CommandResult { stdout }
}

pub fn pairs_in(run: CommandResult) -> List<Text> {
  run.stdout.lines().filter(line => line.contains(" -> ")).map(line => Text(line))
}

// Where the requests for this path are in `arrivals`.
pub fn requests_for(path: Str) -> List<Int> {
  arrivals = Peers.arrivals
  List.filled_by(arrivals.size, i => i).filter(i => arrivals[i].path == path)
}

pub fn has_arrived(path: Str) -> Bool { not requests_for(path).is_empty() }

// Whether the request after this one in `arrivals` waited that long, and little longer.
pub fn is_followed_by_pause(request: Int, duration: Duration) -> Bool {
  duration <= Peers.arrivals[request + 1].at - Peers.arrivals[request].at < duration + 100ms
}
