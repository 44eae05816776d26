// The options, the registry's address and the key.
import server/scenarios { FakeResponse, Peers, peer_address, run_command }
import ../schemas { long }
import ./fake_registry {
  FakeRegistry, only_users, order, run_crawl, two_equal_orders, with_plain_registry,
}

with scenarios, Peers = FakeRegistry {}

test "every request goes below the path in the registry's address" {
  base = "apis/v7/subjects"
  Peers.odd_replies = Map.of_pairs([
    (base, [`["users"]`, "[]", `["users"]`, "[]"].map(body => FakeResponse { body })),
    ("{base}/users/versions", [FakeResponse { body: "[1, 2]" }]),
    ("{base}/users/versions/1", [order(long).reply(1)]),
    ("{base}/users/versions/2", [order(long).reply(2)]),
  ])
  with_plain_registry([], () => {
    url = "{peer_address("registry")}/apis/v7/"
    expect run_command("REGISTRY_URL={url} --limit 1000") == only_users()
    expect Peers.arrivals.size == 7
      and Peers.arrivals.all(arrival => arrival.path.starts_with(base))
  })
}

test "nothing is sent if --last or --per is just too large" {
  (option, value) = each(("--last", "9223372036854775808"), ("--per", "8785h"))
  with_plain_registry([("users", two_equal_orders)], () => {
    run = run_crawl("{option} {value}")
    expect run.exit_code == 2 and run.stderr.contains(option) and Peers.arrivals.is_empty()
  })
}
