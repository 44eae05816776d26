// These tests run the real main several times with one folder, on a simulated machine.
import json
import tasks
import server/scenarios {
  CommandResult, FakeResponse, HostProcess, PeerRequest, Peers, count_writes_containing, main_host,
  move_clock, power_loss, peer_address, run_command, set_disk_fault, start_command, wait, wait_for,
  write_file,
}
import ./main
import ./pages
import ./schemas { field, int, long, record }

with scenarios

// ## The fake registry

data Version { schema: Text, schema_type: Text = "AVRO", references: Text = "[]" }
data Arrival { path: Text, at: Moment }

// `odd_replies` are each given once, in place of the right reply to their path.
shared type FakeRegistry {
  subjects: Map<Text, Map<Int, Version>> = Map(),
  odd_replies: Map<Text, FakeResponse> = Map(),
  arrivals: List<Arrival> = [],
  orders_lifetime: Int? = none,  // how many requests about orders are answered before it's deleted
}

FakeRegistry is Peers {
  fn respond(edit self, request: PeerRequest) -> FakeResponse {
    path = request.route[1..].join("/")
    @arrivals.push(Arrival { path, at: request.at })
    if path.starts_with("subjects/orders/") and edit @orders_lifetime is some(left) {
      left -= 1
      if left < 0 {
        return FakeResponse { status: 404, body: `{"error_code": 40401}` }
      }
    }

    @odd_replies.swap_remove(path) else right_reply(@subjects, request)
  }
}

with Peers = FakeRegistry {}

const gone = FakeResponse { status: 404, body: `{"error_code": 40402}` }

fn right_reply(subjects: Map<Text, Map<Int, Version>>, request: PeerRequest) -> FakeResponse {
  match request.route {
    ["GET", "subjects"] => {
      offset = request.query["offset"].to_int() else panic("an offset is a number")
      FakeResponse { body: json.encode(pages.page_at(subjects.keys(), offset, 100)) }
    }
    ["GET", "subjects", subject, "versions"] => FakeResponse {
      body: json.encode(subjects[subject].keys()),
    }
    ["GET", "subjects", subject, "versions", digits] => {
      number = digits.to_int() else panic("a version is a number")
      version_reply(number, subjects[subject].get(number) else return gone)
    }
    else => FakeResponse { status: 404 }
  }
}

fn version_reply(number: Int, version: Version) -> FakeResponse {
  reply = json.object()
    .int("version", number)
    .text("schema", version.schema)
    .text("schemaType", version.schema_type)
    .raw("references", version.references)
  FakeResponse { body: reply.finish() }
}

fn order(id: Str) -> Version { Version { schema: record("Order", [field("id", id)]) } }

fn numbered(versions: [Version]) -> Map<Int, Version> {
  Map.of_pairs(List.filled_by(versions.size, i => (i + 1, versions[i])))
}

fn with_usual_registry(scene: fn()) {
  Peers.subjects["orders"] = numbered([order(long), order(long), order(int)])
  Peers.subjects["users"] = numbered([order(long), order(long)])
  variables: [Str] = ["REGISTRY_URL={peer_address("registry")}", "REGISTRY_KEY=placeholder-key"]
  scenarios.run(main.main, autostart: false, settings: variables, scene)
}

const usual_options = "--limit 1000 --state saved"

const usual_report = """
  orders v1 -> v2: compatible
  orders v2 -> v3: INCOMPATIBLE backward
    backward: Order.id: written as long, but read as int
  users v1 -> v2: compatible
  2 subjects, 3 pairs: 2 compatible, 1 incompatible, 0 undecided.\n
  """

const usual_result = CommandResult { exit_code: 1, stdout: usual_report }

fn run_crawl() -> CommandResult { run_command(usual_options) }
fn has_arrived(path: Str) -> Bool { Peers.arrivals.any(arrival => arrival.path == path) }
fn all_files() -> Map<Text, List<u8>> { main_host().edit_disk(disk => copy disk.files) }

// ## The folder

fn expect_refusal(arguments: Str, line: Str) {
  (requests, files) = (Peers.arrivals.size, all_files())
  expect run_command(arguments) == CommandResult { exit_code: 2, stderr: "schema-crawl: {line}\n" }
  expect Peers.arrivals.size == requests and all_files() == files
}

// ## Pauses and the limit

fn start_until(path: Str, options: Str = usual_options) -> HostProcess {
  process = start_command(options)
  wait_for(10m, () => has_arrived(path))
  process
}

fn kill(process: HostProcess) {
  process.signal(:kill)
  expect process.wait_for_exit(1s) is not none
}

// Whether the next run's first request comes that long after the latest one, and little longer.
fn resumes_after(gap: Duration, stderr: Str, options: Str = usual_options) -> Bool {
  first = Peers.arrivals.size
  expect run_command(options) == CommandResult { ..usual_result, stderr }
  gap <= Peers.arrivals[first].at - Peers.arrivals[first - 1].at < gap + 100ms
}

fn is_within_limit(n: Int, per: Duration) -> Bool {
  every i in n..Peers.arrivals.size { Peers.arrivals[i].at - Peers.arrivals[i - n].at >= per }
}

// ## Versions

const all_versions: List<Text> = ["orders/1", "orders/2", "orders/3", "users/1", "users/2"]
const newest_versions: List<Text> = ["orders/3", "users/2"]

// Runs a crawl, whose requests for single versions have to be just these.
fn run_fetching(versions: [Text], options: Str = "") -> CommandResult {
  first = Peers.arrivals.size
  run = run_command("{usual_options} {options}")
  paths =
    Peers.arrivals[first..].map(arrival => arrival.path).filter(path => path.contains("/versions/"))
  expect paths.map(path => path.trim_prefix("subjects/").replace("/versions", "")).sorted()
    == versions
  run
}

fn pairs_in(run: CommandResult) -> List<Text> {
  run.stdout.lines().filter(line => line.contains(" -> ")).map(line => Text(line))
}

fn versions_files() -> List<Text> {
  all_files().keys().filter(name => name.ends_with(".versions"))
}

fn recreate_orders() {
  Peers.subjects["orders"] = numbered([order(int), order(long), order(long)])
}

fn reference(name: Str, subject: Str, version: Int) -> Text {
  json.raw_list([
    json.object().raw("name", name).text("subject", subject).int("version", version).finish(),
  ])
}

// ## Short runs between full ones

// Runs the scene after a full run. The one break is between the two oldest versions of orders.
fn after_full_run(scene: fn(CommandResult)) {
  with_usual_registry(() => {
    Peers.subjects["orders"] = numbered([order(long), order(int), order(int), order(int)])
    full = run_crawl()
    expect full.exit_code == 1 and pairs_in(full).size == 4
    scene(full)
  })
}

fn add_orders(numbers: [Int]) {
  for number in numbers { Peers.subjects["orders"][number] = order(int) }
}

// ## A subject that's deleted while it's being checked

fn only_users(last: Int?) -> CommandResult {
  scope = if last is some(count) { " Limited by --last {count}." } else { "" }
  stdout = """
    users v1 -> v2: compatible
    1 subject, 1 pair: 1 compatible, 0 incompatible, 0 undecided.{scope}\n
    """
  CommandResult { stdout }
}

fn count_fetches_of_orders() -> Int {
  Peers.arrivals.count(arrival => arrival.path.starts_with("subjects/orders/versions/"))
}

test "a deleted subject's saved break doesn't fail a short run" {
  with_usual_registry(() => {
    Peers.subjects["orders"] = numbered([order(long), order(int)])
    expect run_crawl().exit_code == 1
    add_orders([3])
    Peers.orders_lifetime = 2
    expect run_command("{usual_options} --last 1") == only_users(1)
  })
}

test "a deleted subject's other versions aren't asked for" {
  with_usual_registry(() => {
    Peers.subjects["orders"] = numbered(List.filled(200, order(long)))
    Peers.orders_lifetime = 1
    expect crawl_without_state("--last 1") == only_users(1) and count_fetches_of_orders() == 1
  })
}

test "a subject whose versions have all been deleted isn't counted" {
  last: Int? = each(some(1), none)
  with_usual_registry(() => {
    Peers.subjects["orders"] = numbered(List.filled(200, order(long)))
    for number in 1..=200 {
      Peers.odd_replies["subjects/orders/versions/{number}"] = gone
    }

    expect crawl_without_state(option_for(last)) == only_users(last)
  })
}

test "a deleted subject's pairs that were already judged aren't reported" {
  with_usual_registry(() => {
    Peers.subjects["orders"] = numbered([order(long), order(int), order(int), order(int)])
    Peers.orders_lifetime = 3
    expect crawl_without_state() == only_users(none)
  })
}

test "a reference to a deleted subject leaves the pair that needs it undecided" {
  with_usual_registry(() => {
    Peers.subjects["users"][2].references = reference(`"Order"`, "orders", 1)
    Peers.orders_lifetime = 0
    run = crawl_without_state()
    expect run.exit_code == 3
    expect run.stdout.lines() == [
      "users v1 -> v2: UNDECIDED",
      "  v2: its reference orders v1: it doesn't exist",
      "1 subject, 1 pair: 0 compatible, 0 incompatible, 1 undecided. The check is INCOMPLETE.",
    ]
  })
}

// ## Whatever happens to earlier runs

test "after a kill, a power cut or a failing disk at any step, the next run is right" {
  set_time_limit(120s)
  options = "--limit 2 --per 500ms --state saved"
  is_recreated = each(false, true)
  with_usual_registry(() => {
    if is_recreated {
      recreate_orders()
      expect run_command(options).exit_code == 1
      Peers.subjects["orders"] = numbered([order(long), order(long), order(int)])
    }

    first = simulate(only: [:crash, :power_loss, :error], () => run_command(options))
    if first.exit_code == 1 { expect first.stdout == usual_report }
    run = run_command(options)
    expect run.exit_code == 1 and run.stdout == usual_report
    expect is_within_limit(2, 500ms)

    expect run_fetching(newest_versions) == usual_result
    expect all_files().size == 3
  })
}

test "after a kill, a power cut or a failing disk in a short run, the older versions are kept" {
  set_time_limit(120s)
  after_full_run(_ => {
    add_orders([5, 6])
    _ = simulate(only: [:crash, :power_loss, :error], () => run_command("{usual_options} --last 1"))
    Peers.arrivals = []
    run = run_crawl()
    expect [1, 2, 3].all(number => not has_arrived("subjects/orders/versions/{number}"))
    expect run == crawl_without_state()
  })
}

test "of runs that start together, each is refused or right, and all keep to one limit" {
  options = "--limit 2 --per 500ms --state saved"
  with_usual_registry(() => {
    runs = simulate(only: [], () => tasks.map_index(3, _ => run_command(options)))
    stderr = "schema-crawl: can't use the folder saved: another run is using it\n"
    expect runs.all(run => run == usual_result or run == CommandResult { exit_code: 2, stderr })
    expect runs.has(usual_result) and is_within_limit(2, 500ms)
  })
}

// ## Many runs against a model

table Layout | schema: Str {
  narrow     | int
  wide       | long
  broken     | `"Order"`
}

type Number = Int where 1 <= it <= 4

// A run's `trouble` is with its request for one version.
type Trouble = bad_request | refused_key | killed
type Last = Int where 1 <= it <= 2
type Round { layouts: [Layout?; 4], last: Last?, trouble: (Number, Trouble)? }
type Rounds = List<Round> where 2 <= it.size <= 5

// What the ticket says that a run fetches, and what it goes by, given what's been saved.
data Plan { fetches: List<Int>, versions: Map<Int, Version> }

fn plan(saved: Map<Int, Version>, listed: Map<Int, Version>, last: Int?, failing: [Int]) -> Plan {
  if listed.size == 1 { return Plan { fetches: [], versions: Map() } }
  newest = listed.keys().filter(number => saved.has(number)).max()
  is_unchanged =
    newest is some(number) and not failing.has(number) and saved[number] == listed[number]
  var result = Plan { fetches: [], versions: Map() }
  for number, version in listed {
    if is_unchanged and saved.has(number) and newest != number {
      result.versions[number] = saved[number]
    } else if newest == number or is_in_pair(number, listed, last) {
      result.fetches.push(number)
      if not failing.has(number) { result.versions[number] = version }
    }
  }

  result
}

fn is_in_pair(number: Int, listed: Map<Int, Version>, last: Int?) -> Bool {
  count = last else return true
  listed.count((newer, _) => newer > number) <= count
}

// A short run throws away nothing that's still listed, unless it has seen a change.
fn saved_after(
  saved: Map<Int, Version>,
  listed: Map<Int, Version>,
  last: Int?,
  versions: Map<Int, Version>,
) -> Map<Int, Version> {
  is_changed = saved.any((number, version) => versions.has(number) and versions[number] != version)
  is_lost = listed.any((number, _) => saved.has(number) and not versions.has(number))
  if versions.is_empty() or (last is not none and is_lost and not is_changed) {
    saved
  } else {
    versions
  }
}

fn option_for(last: Int?) -> Text {
  if last is some(count) { "--last {count}" } else { "" }
}

fn crawl_without_state(options: Str = "") -> CommandResult { run_command("--limit 1000 {options}") }

test "however the registry changes and earlier runs end, a run's report is a fresh one's" (
  rounds: Rounds,
) {
  with_usual_registry(() => {
    _ = Peers.subjects.swap_remove("users")
    var saved = Map<Int, Version>()
    for round in rounds {
      var listed = Map<Int, Version>()
      for i, layout in round.layouts {
        if layout is some(chosen) { listed[i + 1] = Version { schema: chosen.schema } }
      }

      if listed.is_empty() { continue }
      Peers.subjects["orders"] = listed
      Peers.odd_replies = Map()
      Peers.arrivals = []
      saved = if round.trouble is some((number, trouble)) {
        troubled_run(saved, listed, round.last, number, trouble)
      } else {
        expected = plan(saved, listed, round.last, [])
        run = run_fetching(
          expected.fetches.map(number => "orders/{number}"),
          option_for(round.last),
        )

        // The one exception: an older version is replaced, and the newest saved one isn't.
        for number, version in expected.versions { Peers.subjects["orders"][number] = version }
        expect run == crawl_without_state(option_for(round.last))
        saved_after(saved, listed, round.last, expected.versions)
      }
    }
  })
}

// Returns what's saved afterward.
fn troubled_run(
  saved: Map<Int, Version>,
  listed: Map<Int, Version>,
  last: Int?,
  number: Int,
  trouble: Trouble,
) -> Map<Int, Version> {
  path = "subjects/orders/versions/{number}"
  status = if trouble is :bad_request { 400 } else { 403 }
  Peers.odd_replies[path] = FakeResponse { status, delay_ms: 2000 }
  process = start_command("{usual_options} {option_for(last)}")
  wait_for(1m, () => has_arrived(path) or process.exit_code() is not none)
  if trouble is :killed and has_arrived(path) {
    kill(process)
    return saved
  }

  is_incomplete =
    has_arrived(path) and (trouble is :refused_key or is_in_pair(number, listed, last))
  expect process.wait_for_exit(1m) is some(code) and (code == 3 or not is_incomplete)
  failing = listed.keys()
    .filter(other => other == number or not has_arrived("subjects/orders/versions/{other}"))
  saved_after(saved, listed, last, plan(saved, listed, last, failing).versions)
}

// ## A deletion at any moment

type Lifetime = Int where 0 <= it <= 6

// A version may refer to the subject's first, which is one more way to hear of the deletion.
type Draft { layout: Layout, refers_to_first: Bool }

fn Draft.version(self) -> Version {
  references = if @refers_to_first { reference(`"A"`, "orders", 1) } else { "[]" }
  Version { schema: @layout.schema, references }
}

test "once a subject is said to be deleted, it's neither asked about nor reported" (
  drafts: [Draft; 4],
  saved: Number?,
  last: Last?,
  lifetime: Lifetime,
) {
  versions = drafts.map(draft => draft.version())
  with_usual_registry(() => {
    if saved is some(count) {
      Peers.subjects["orders"] = numbered(versions[..count])
      _ = run_crawl()
    }

    Peers.subjects["orders"] = numbered(versions)
    undisturbed = crawl_without_state(option_for(last))
    Peers.orders_lifetime = lifetime
    run = run_command("{usual_options} {option_for(last)}")
    left = Peers.orders_lifetime else panic("it was just set")
    expect left >= -1 and run == if left == -1 { only_users(last) } else { undisturbed }
  })
}
