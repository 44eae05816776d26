// These tests run the real main several times with one folder, on a simulated machine.
import json
import server/scenarios {
  CommandResult, FakeResponse, HostProcess, PeerRequest, Peers, count_writes_containing, main_host,
  move_clock, power_loss, peer_address, run_command, set_disk_fault, start_command, wait, wait_for,
  write_file,
}
import ./main
import ./pages
import ./schemas { field, int, long, record }

with scenarios

// ## The fake registry

data Version { schema: Text }
data Arrival { path: Text, at: Moment }

// `odd_replies` are each given once, in place of the right reply to their path.
shared type FakeRegistry {
  subjects: Map<Text, Map<Int, Version>> = Map(),
  odd_replies: Map<Text, FakeResponse> = Map(),
  arrivals: List<Arrival> = [],
}

FakeRegistry is Peers {
  fn respond(edit self, request: PeerRequest) -> FakeResponse {
    path = request.route[1..].join("/")
    @arrivals.push(Arrival { path, at: request.at })
    @odd_replies.swap_remove(path) else right_reply(@subjects, request)
  }
}

with Peers = FakeRegistry {}

fn right_reply(subjects: Map<Text, Map<Int, Version>>, request: PeerRequest) -> FakeResponse {
  match request.route {
    ["GET", "subjects"] => {
      offset = request.query["offset"].to_int() else panic("an offset is a number")
      FakeResponse { body: json.encode(pages.page_at(subjects.keys(), offset, 100)) }
    }
    ["GET", "subjects", subject, "versions"] => FakeResponse {
      body: json.encode(subjects[subject].keys()),
    }
    ["GET", "subjects", subject, "versions", digits] => {
      number = digits.to_int() else panic("a version is a number")
      version_reply(number, subjects[subject][number])
    }
    else => FakeResponse { status: 404 }
  }
}

fn version_reply(number: Int, version: Version) -> FakeResponse {
  reply = json.object().int("version", number).text("schema", version.schema)
  FakeResponse { body: reply.finish() }
}

fn order(id: Str) -> Version { Version { schema: record("Order", [field("id", id)]) } }

fn numbered(versions: [Version]) -> Map<Int, Version> {
  Map.of_pairs(List.filled_by(versions.size, i => (i + 1, versions[i])))
}

fn with_usual_registry(scene: fn()) {
  Peers.subjects["orders"] = numbered([order(long), order(long), order(int)])
  Peers.subjects["users"] = numbered([order(long), order(long)])
  variables: [Str] = ["REGISTRY_URL={peer_address("registry")}", "REGISTRY_KEY=placeholder-key"]
  scenarios.run(main.main, autostart: false, settings: variables, scene)
}

const usual_options = "--limit 1000 --state saved"

const usual_report = """
  orders v1 -> v2: compatible
  orders v2 -> v3: INCOMPATIBLE backward
    backward: Order.id: written as long, but read as int
  users v1 -> v2: compatible
  2 subjects, 3 pairs: 2 compatible, 1 incompatible, 0 undecided.\n
  """

const usual_result = CommandResult { exit_code: 1, stdout: usual_report }

fn run_crawl() -> CommandResult { run_command(usual_options) }
fn has_arrived(path: Str) -> Bool { Peers.arrivals.any(arrival => arrival.path == path) }
fn all_files() -> Map<Text, List<u8>> { main_host().edit_disk(disk => copy disk.files) }

// ## The folder

fn expect_refusal(arguments: Str, line: Str) {
  (requests, files) = (Peers.arrivals.size, all_files())
  expect run_command(arguments) == CommandResult { exit_code: 2, stderr: "schema-crawl: {line}\n" }
  expect Peers.arrivals.size == requests and all_files() == files
}

test "nothing is saved without --state" {
  with_usual_registry(() => {
    expect run_command("--limit 1000") == usual_result
    expect all_files().is_empty()
  })
}

test "a missing folder is created, with those above it" {
  with_usual_registry(() => {
    expect run_command("--limit 1000 --state a/b/c") == usual_result
    expect all_files().has("a/b/c/schema-crawl.state")
  })
}

test "a folder that was saved for another registry is refused" {
  url = each(peer_address("other"), "{peer_address("registry")}/eu")
  with_usual_registry(() => {
    expect run_crawl() == usual_result
    expect_refusal(
      "REGISTRY_URL={url} {usual_options}",
      "can't use the folder saved: it was saved for another REGISTRY_URL",
    )
  })
}

test "another key or limit is fine, and so is a slash after the address" {
  with_usual_registry(() => {
    expect run_crawl() == usual_result
    settings = "REGISTRY_KEY=other-placeholder REGISTRY_URL={peer_address("registry")}/"
    expect run_command("{settings} --limit 7 --per 2s --state saved") == usual_result
  })
}

test "a folder that another run is using is refused, and that run goes on" {
  Peers.odd_replies["subjects/users/versions"] = FakeResponse { body: "[1, 2]", delay_ms: 30_000 }
  with_usual_registry(() => {
    first = start_command(usual_options)
    wait_for(1m, () => has_arrived("subjects/users/versions"))
    expect_refusal(usual_options, "can't use the folder saved: another run is using it")
    expect first.wait_for_exit(1m) == 1 and first.stdout() == usual_report
  })
}

test "an ordinary file is refused as the folder" {
  with_usual_registry(() => {
    write_file("saved", "notes")
    expect_refusal(usual_options, "can't use the folder saved: saved: it isn't a folder")
  })
}

test "a folder that can't be read or written is refused" {
  with_usual_registry(() => {
    expect run_crawl() == usual_result
    cause = if each(true, false) {
      set_disk_fault(:full)
      "the disk is full"
    } else {
      main_host().edit_disk(disk => disk.denied.push("saved/schema-crawl.state"))
      "access is denied"
    }

    expect_refusal(usual_options, "can't use the folder saved: saved/schema-crawl.state: {cause}")
  })
}

test "a damaged record is refused" {
  with_usual_registry(() => {
    expect run_crawl() == usual_result
    write_file("saved/schema-crawl.state", each("", "garbage"))
    expect_refusal(
      usual_options,
      "can't use the folder saved: its file schema-crawl.state is damaged",
    )
  })
}

test "no secret is saved, and other files are left alone" {
  with_usual_registry(() => {
    names: [Str] = ["saved/state", "saved/lock", "saved/orders.versions", "saved/old/notes.tmp"]
    for name in names { write_file(name, "mine") }
    url = "{peer_address("registry")}?token=placeholder-token"
    for _ in 0..2 {
      expect run_command("REGISTRY_URL={url} {usual_options}") == usual_result
    }

    expect count_writes_containing("placeholder") == 0
    expect names.all(name => scenarios.read_file(name) == "mine")
  })
}

// ## Pauses and the limit

const last_path = "subjects/users/versions/2"

fn throttled(headers: [(Text, Text)]) -> FakeResponse { FakeResponse { status: 429, headers } }

fn last_reply_with_pause(value: Str) -> FakeResponse {
  FakeResponse { ..version_reply(2, order(long)), headers: [("retry-after", value)] }
}

fn start_until(path: Str, options: Str = usual_options) -> HostProcess {
  process = start_command(options)
  wait_for(10m, () => has_arrived(path))
  process
}

fn kill(process: HostProcess) {
  process.signal(:kill)
  expect process.wait_for_exit(1s) is not none
}

// Whether the next run's first request comes that long after the latest one, and little longer.
fn resumes_after(gap: Duration, stderr: Str, options: Str = usual_options) -> Bool {
  first = Peers.arrivals.size
  expect run_command(options) == CommandResult { ..usual_result, stderr }
  gap <= Peers.arrivals[first].at - Peers.arrivals[first - 1].at < gap + 100ms
}

fn waiting_for(wait: Duration) -> Text {
  "an earlier run's pause isn't over, so waiting for {wait}\n"
}

test "a run waits out the pause that an earlier one was killed in" {
  (reply, options, pause) = each(
    (throttled([("retry-after", "5")]), "", 5s),
    (throttled([("retry-after", "soon")]), "", 5m),
    (throttled([]), "--per 20s", 20s),
    (FakeResponse { status: 500, headers: [("retry-after", "30")] }, "", 30s),
  )
  Peers.odd_replies["subjects/users/versions"] = reply
  with_usual_registry(() => {
    first = start_until("subjects/users/versions", "{usual_options} {options}")
    wait(1.5s)
    if each(true, false) { kill(first) } else { power_loss() }
    expect resumes_after(pause, waiting_for(pause - 1s))
  })
}

test "a pause that comes with a run's last reply holds the next run" {
  (reply, exit_code) = each(
    (last_reply_with_pause("5"), 1),
    (FakeResponse { status: 403, headers: [("retry-after", "5")] }, 3),
  )
  Peers.odd_replies[last_path] = reply
  with_usual_registry(() => {
    expect run_crawl().exit_code == exit_code
    expect resumes_after(5s, waiting_for(5s))
  })
}

test "a pause outlasts a run that's killed while it waits for it" {
  Peers.odd_replies[last_path] = last_reply_with_pause("60")
  with_usual_registry(() => {
    expect run_crawl() == usual_result
    second = start_command(usual_options)
    wait(20.5s)
    kill(second)
    expect resumes_after(1m, waiting_for(40s))
  })
}

test "a pause that's over costs nothing, and nor do requests of a period ago" {
  if each(true, false) { Peers.odd_replies[last_path] = last_reply_with_pause("90") }
  with_usual_registry(() => {
    expect run_crawl() == usual_result
    wait(90s)
    expect resumes_after(90s, "", "{usual_options} --per 1m")
  })
}

test "a clock that's set back doesn't lengthen a pause" {
  Peers.odd_replies[last_path] = last_reply_with_pause("5")
  with_usual_registry(() => {
    expect run_crawl() == usual_result
    move_clock(-24h)
    expect run_crawl() == CommandResult { ..usual_result, stderr: waiting_for(5s) }
  })
}

fn is_within_limit(n: Int, per: Duration) -> Bool {
  every i in n..Peers.arrivals.size { Peers.arrivals[i].at - Peers.arrivals[i - n].at >= per }
}

test "two runs in a row keep to one limit" {
  options = "--limit 2 --per 500ms --state saved"
  with_usual_registry(() => {
    expect run_command(options) == usual_result
    expect resumes_after(500ms, "", options)
    expect is_within_limit(2, 500ms)
  })
}

test "earlier requests count toward this run's own limit, even those of a killed run" {
  Peers.odd_replies[last_path] = FakeResponse { delay_ms: 30_000 }
  with_usual_registry(() => {
    first = start_until(last_path)
    kill(first)
    started = Clock.now()
    requests = Peers.arrivals.size
    expect run_command("--limit 3 --per 1m --state saved") == usual_result
    expect 1m <= Peers.arrivals[requests].at - started < 1m + 100ms
  })
}

test "a run that can't save a pause stops, and keeps the folder until the pause is over" {
  reply = each(throttled([("retry-after", "60")]), last_reply_with_pause("60"))
  Peers.odd_replies[last_path] = FakeResponse { ..reply, delay_ms: 5000 }
  with_usual_registry(() => {
    first = start_until(last_path)
    set_disk_fault(:full)
    wait(10s)
    set_disk_fault(:ok)
    expect first.stdout().contains("\nNOT CHECKED: the rest of the registry: saving failed: saved/")
    expect first.stderr().ends_with("the disk is full, so waiting out the pause of 60s\n")
    expect_refusal(usual_options, "can't use the folder saved: another run is using it")
    expect first.wait_for_exit(1m) == 3

    requests = Peers.arrivals.size
    expect run_crawl() == usual_result
    expect Peers.arrivals[requests - 1].path == last_path
    expect Peers.arrivals[requests].at - Peers.arrivals[requests - 1].at >= 65s
  })
}
