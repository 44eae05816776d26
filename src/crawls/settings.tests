// The options, the registry's address and the key.
import server/scenarios {
  CommandResult, FakeResponse, Peers, checkpoint, peer_address, run_command, wait,
}
import ../main
import ../schemas { int, long }
import ./fake_registry {
  FakeRegistry, bare, numbered, only_users, order, run_crawl, two_equal_orders, two_subjects,
  with_plain_registry, with_registry,
}

with scenarios, Peers = FakeRegistry {}

test "the key is sent as a bearer token or a password, and is never shown" {
  with_registry([("lone", [bare(int)])], () => {
    since = checkpoint()
    expect run_crawl().exit_code == 0
    wait(1s)  // Without --state, a run doesn't know of the requests of the one before it.
    expect run_command("REGISTRY_USER=ann --limit 3").exit_code == 0
    calls = since.outgoing_calls("GET /subjects")
    expect calls.size == 14
    expect calls[..7].all(call => call.contains("Bearer placeholder-key"))
    expect calls[7..].all(call => call.contains("Basic YW5uOnBsYWNlaG9sZGVyLWtleQ=="))
    expect not since.was_logged("placeholder-key")
  })
}

test "nothing is sent without a valid limit and address" {
  with_registry([], () => {
    arguments = each("", "--limit 0", "--limit 3 --per 0s", "REGISTRY_URL=nonsense --limit 3")
    expect run_command(arguments).exit_code == 2 and Peers.arrivals.is_empty()
  })
}

const unsafe_key = CommandResult {
  exit_code: 2,
  stderr: "schema-crawl: REGISTRY_KEY: can't be sent over plain http to another machine, "
    + "so REGISTRY_URL has to begin with https://\n",
}

test "a key for a remote http address is refused in plain words" {
  with_registry([], () => {
    expect run_command("REGISTRY_URL=http://registry.example --limit 3") == unsafe_key
  })
}

test "however a key would reach another machine in the clear, it's refused in the same words" {
  user = each("", "REGISTRY_USER=ann", "REGISTRY_USER=ann REGISTRY_KEY=")
  url = each("HTTP://registry.example:8081/eu", "http://10.0.0.1", "http://localhost.example")
  with_registry([], () => expect run_command("{user} REGISTRY_URL={url} --limit 3") == unsafe_key)
}

test "a key is optional, and an address isn't" {
  Peers.subjects["lone"] = numbered([bare(int)])
  scenarios.run(main.main, autostart: false, () => {
    expect run_crawl().exit_code == 2 and Peers.arrivals.is_empty()
    since = checkpoint()
    expect run_command("REGISTRY_URL={peer_address("registry")} --limit 3").exit_code == 0
    expect since.outgoing_calls("GET").all(call => not call.contains("uthorization"))
  })
}

test "the limit's period is the one that's given" {
  with_registry(two_subjects, () => {
    expect run_command("--limit 2 --per 1m").exit_code == 0
    times = Peers.arrivals.map(arrival => arrival.at)
    expect times.size > 6
    for i in 2..times.size { expect 1m <= times[i] - times[i - 2] < 61s }
  })
}

test "every request goes below the path in the registry's address" {
  base = "apis/v7/subjects"
  Peers.odd_replies = Map.of_pairs([
    (base, [`["users"]`, "[]", `["users"]`, "[]"].map(body => FakeResponse { body })),
    ("{base}/users/versions", [FakeResponse { body: "[1, 2]" }]),
    ("{base}/users/versions/1", [order(long).reply(1)]),
    ("{base}/users/versions/2", [order(long).reply(2)]),
  ])
  with_plain_registry([], () => {
    url = "{peer_address("registry")}/apis/v7/"
    expect run_command("REGISTRY_URL={url} --limit 1000") == only_users()
    expect Peers.arrivals.size == 7
      and Peers.arrivals.all(arrival => arrival.path.starts_with(base))
  })
}

test "nothing is sent if --last or --per is just too large" {
  (option, value) = each(("--last", "9223372036854775808"), ("--per", "8785h"))
  with_plain_registry([("users", two_equal_orders)], () => {
    run = run_crawl("{option} {value}")
    expect run.exit_code == 2 and run.stderr.contains(option) and Peers.arrivals.is_empty()
  })
}
