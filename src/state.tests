// These tests run the real main several times with one folder, on a simulated machine.
import json
import server/scenarios {
  CommandResult, FakeResponse, PeerRequest, Peers, count_writes_containing, main_host, peer_address,
  run_command, set_disk_fault, start_command, wait, wait_for, write_file,
}
import ./main
import ./pages
import ./schemas { field, int, long, record }

with scenarios

// ## The fake registry

data Version { schema: Text }
data Arrival { path: Text, at: Moment }

// `odd_replies` are each given once, in place of the right reply to their path.
shared type FakeRegistry {
  subjects: Map<Text, Map<Int, Version>> = Map(),
  odd_replies: Map<Text, FakeResponse> = Map(),
  arrivals: List<Arrival> = [],
}

FakeRegistry is Peers {
  fn respond(edit self, request: PeerRequest) -> FakeResponse {
    path = request.route[1..].join("/")
    @arrivals.push(Arrival { path, at: request.at })
    @odd_replies.swap_remove(path) else right_reply(@subjects, request)
  }
}

with Peers = FakeRegistry {}

fn right_reply(subjects: Map<Text, Map<Int, Version>>, request: PeerRequest) -> FakeResponse {
  match request.route {
    ["GET", "subjects"] => {
      offset = request.query["offset"].to_int() else panic("an offset is a number")
      FakeResponse { body: json.encode(pages.page_at(subjects.keys(), offset, 100)) }
    }
    ["GET", "subjects", subject, "versions"] => FakeResponse {
      body: json.encode(subjects[subject].keys()),
    }
    ["GET", "subjects", subject, "versions", digits] => {
      number = digits.to_int() else panic("a version is a number")
      version_reply(number, subjects[subject][number])
    }
    else => FakeResponse { status: 404 }
  }
}

fn version_reply(number: Int, version: Version) -> FakeResponse {
  reply = json.object().int("version", number).text("schema", version.schema)
  FakeResponse { body: reply.finish() }
}

fn order(id: Str) -> Version { Version { schema: record("Order", [field("id", id)]) } }

fn numbered(versions: [Version]) -> Map<Int, Version> {
  Map.of_pairs(List.filled_by(versions.size, i => (i + 1, versions[i])))
}

fn with_usual_registry(scene: fn()) {
  Peers.subjects["orders"] = numbered([order(long), order(long), order(int)])
  Peers.subjects["users"] = numbered([order(long), order(long)])
  variables: [Str] = ["REGISTRY_URL={peer_address("registry")}", "REGISTRY_KEY=placeholder-key"]
  scenarios.run(main.main, autostart: false, settings: variables, scene)
}

const usual_options = "--limit 1000 --state saved"

const usual_report = """
  orders v1 -> v2: compatible
  orders v2 -> v3: INCOMPATIBLE backward
    backward: Order.id: written as long, but read as int
  users v1 -> v2: compatible
  2 subjects, 3 pairs: 2 compatible, 1 incompatible, 0 undecided.\n
  """

const usual_result = CommandResult { exit_code: 1, stdout: usual_report }

fn run_crawl() -> CommandResult { run_command(usual_options) }
fn has_arrived(path: Str) -> Bool { Peers.arrivals.any(arrival => arrival.path == path) }
fn all_files() -> Map<Text, List<u8>> { main_host().edit_disk(disk => copy disk.files) }

// ## The folder

fn expect_refusal(arguments: Str, line: Str) {
  (requests, files) = (Peers.arrivals.size, all_files())
  expect run_command(arguments) == CommandResult { exit_code: 2, stderr: "schema-crawl: {line}\n" }
  expect Peers.arrivals.size == requests and all_files() == files
}

test "nothing is saved without --state" {
  with_usual_registry(() => {
    expect run_command("--limit 1000") == usual_result
    expect all_files().is_empty()
  })
}

test "a missing folder is created, with those above it" {
  with_usual_registry(() => {
    expect run_command("--limit 1000 --state a/b/c") == usual_result
    expect all_files().has("a/b/c/schema-crawl.state")
  })
}

test "a folder that was saved for another registry is refused" {
  url = each(peer_address("other"), "{peer_address("registry")}/eu")
  with_usual_registry(() => {
    expect run_crawl() == usual_result
    expect_refusal(
      "REGISTRY_URL={url} {usual_options}",
      "can't use the folder saved: it was saved for another REGISTRY_URL",
    )
  })
}

test "another key or limit is fine, and so is a slash after the address" {
  with_usual_registry(() => {
    expect run_crawl() == usual_result
    settings = "REGISTRY_KEY=other-placeholder REGISTRY_URL={peer_address("registry")}/"
    expect run_command("{settings} --limit 7 --per 2s --state saved") == usual_result
  })
}

test "a folder that another run is using is refused, and that run goes on" {
  Peers.odd_replies["subjects/users/versions"] = FakeResponse { body: "[1, 2]", delay_ms: 30_000 }
  with_usual_registry(() => {
    first = start_command(usual_options)
    wait_for(1m, () => has_arrived("subjects/users/versions"))
    expect_refusal(usual_options, "can't use the folder saved: another run is using it")
    expect first.wait_for_exit(1m) == 1 and first.stdout() == usual_report
  })
}

test "an ordinary file is refused as the folder" {
  with_usual_registry(() => {
    write_file("saved", "notes")
    expect_refusal(usual_options, "can't use the folder saved: saved: it isn't a folder")
  })
}

test "a folder that can't be read or written is refused" {
  with_usual_registry(() => {
    expect run_crawl() == usual_result
    cause = if each(true, false) {
      set_disk_fault(:full)
      "the disk is full"
    } else {
      main_host().edit_disk(disk => disk.denied.push("saved/schema-crawl.state"))
      "access is denied"
    }

    expect_refusal(usual_options, "can't use the folder saved: saved/schema-crawl.state: {cause}")
  })
}

test "a damaged record is refused" {
  with_usual_registry(() => {
    expect run_crawl() == usual_result
    write_file("saved/schema-crawl.state", each("", "garbage"))
    expect_refusal(
      usual_options,
      "can't use the folder saved: its file schema-crawl.state is damaged",
    )
  })
}

test "no secret is saved, and other files are left alone" {
  with_usual_registry(() => {
    names: [Str] = ["saved/state", "saved/lock", "saved/orders.versions", "saved/old/notes.tmp"]
    for name in names { write_file(name, "mine") }
    url = "{peer_address("registry")}?token=placeholder-token"
    for _ in 0..2 {
      expect run_command("REGISTRY_URL={url} {usual_options}") == usual_result
    }

    expect count_writes_containing("placeholder") == 0
    expect names.all(name => scenarios.read_file(name) == "mine")
  })
}
