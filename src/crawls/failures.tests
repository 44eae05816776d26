// Requests that fail, and names that can't be asked for.
import server/scenarios {
  Behavior, Peers, checkpoint, set_peer, set_peer_behavior, set_peer_deadline, wait,
}
import ../schemas { int, long }
import ./fake_registry {
  FakeRegistry, bare, order, run_crawl, two_ints, two_subjects, with_registry,
}

with scenarios, Peers = FakeRegistry {}

test "a version that can't be read leaves its pair undecided, and the crawl goes on" {
  (behavior, reason) = each(
    (
      Behavior { body: `{"version": 2, "schema": "\"Order\""}` },
      "invalid Avro: the type Order isn't defined",
    ),
    (
      Behavior { body: `{"version": 2, "schema": "", "schemaType": "PROTOBUF"}` },
      "it's a PROTOBUF schema, and only Avro is read",
    ),
    (
      Behavior { body: `{"version": 1, "schema": "\"int\""}` },
      "the registry sent version 1 instead",
    ),
    (Behavior { response: :status(404) }, "the registry answered with status 404"),
    (Behavior { response: :status(500) }, "the registry answered with status 500"),
  )
  with_registry(two_subjects, () => {
    set_peer_behavior("registry", Behavior { ..behavior, path: "/subjects/a/versions/2" })
    run = run_crawl()
    expect run.exit_code == 3
    expect run.stdout.lines() == [
      "a v1 -> v2: UNDECIDED",
      "  v2: {reason}",
      "b v1 -> v2: compatible",
      "2 subjects, 2 pairs: 1 compatible, 0 incompatible, 1 undecided. The check is INCOMPLETE.",
    ]
  })
}

test "a subject whose versions can't be listed is named, and the crawl goes on" {
  with_registry(two_subjects, () => {
    body = each("[1, -1]", `{"versions": []}`, "<html>", "null")
    set_peer_behavior("registry", Behavior { path: "/subjects/a/versions", body })
    run = run_crawl()
    expect run.exit_code == 3 and run.stdout.starts_with("NOT CHECKED: subject a: ")
    expect run.stdout.contains("\nb v1 -> v2: compatible\n")
  })
}

test "a subject's name can't send a request to another path" {
  with_registry([(each("..", "", "a/../b"), two_ints)], () => {
    since = checkpoint()
    run = run_crawl()
    expect run.exit_code == 3 and run.stdout.starts_with("NOT CHECKED: subject ")
    expect since.outgoing_calls("GET").all(call => call.contains("/subjects?"))
  })
}

const bad_name = "its name can't be used in a URL, since it's empty or would lead to another path"

test "a name that can't be asked for is said to be so in plain words" {
  with_registry([("./common.avsc", two_ints)], () => {
    run = run_crawl()
    expect run.exit_code == 3
    expect run.stdout.lines()[0] == "NOT CHECKED: subject ./common.avsc: {bad_name}"
  })
}

test "whatever a subject or a reference is named, it's checked or the reason is plain" {
  pieces: [Text] = ["", "a", ".", "..", "%2e", "..;", "\u{0}"]
  name = pieces[each(0..pieces.size)] + each("", "/a", "\\a", "/..")
  user = order(long).referring_to([(name, 1)])
  with_registry([(name, [bare(int)]), ("orders", [user, order(int)])], () => {
    run = run_crawl()
    reasons = run.stdout.lines().filter(line => line.starts_with("NOT") or line.starts_with("  v"))
    expect reasons.all(line => line.ends_with(": {bad_name}")) and run.stderr == ""
    expect (run.exit_code, reasons.size) is (1, 0) | (3, 2)
  })
}

test "a refused key is never used again" {
  with_registry(two_subjects, () => {
    set_peer_behavior("registry", Behavior { path: "/subjects/a/versions", response: :status(403) })
    since = checkpoint()
    run = run_crawl()
    expect run.exit_code == 3 and since.outgoing_calls("GET /subjects/").size == 1
    expect run.stdout.starts_with(
      "NOT CHECKED: the rest of the registry: the registry answered with status 403\n"
    )
  })
}

test "the crawl stops if the registry is down" {
  with_registry(two_subjects, () => {
    set_peer("registry", :status(502))
    since = checkpoint()
    run = run_crawl()
    expect run.exit_code == 3 and since.outgoing_calls("GET").size == 16
    expect run.stdout.starts_with("NOT CHECKED: the rest of the registry: ")
  })
}

test "lost and failed requests don't change the report" {
  with_registry([("a", [bare(long), bare(int)]), ("b", two_ints)], () => {
    expected = run_crawl()
    wait(1s)
    set_peer_deadline("registry", 0s)
    set_peer("registry", :flaky(30))
    run = run_crawl()
    expect run.stderr.contains("trying again")
    expect run.exit_code == 1 and run.stdout == expected.stdout
  })
}
