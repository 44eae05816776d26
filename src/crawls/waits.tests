// Replies that make a crawl wait, and ask again.
import server/scenarios { CommandResult, FakeResponse, Peers }
import ./fake_registry {
  FakeRegistry, is_followed_by_pause, only_users, requests_for, run_crawl, two_equal_orders,
  with_plain_registry,
}

with scenarios, Peers = FakeRegistry {}

test "a request that gets a 408 is sent again a second later" {
  path = "subjects/users/versions/2"
  Peers.odd_replies[path] = [FakeResponse { status: 408 }]
  with_plain_registry([("users", two_equal_orders)], () => {
    stderr = "the registry answered with status 408, so trying again in 1s\n"
    expect run_crawl() == CommandResult { ..only_users(), stderr }
    [first, second] = requests_for(path) else panic("it's asked for twice")
    expect second == first + 1 and is_followed_by_pause(first, 1s)
  })
}
