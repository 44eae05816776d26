// Pages of subjects that go wrong.
import json
import server/scenarios { CommandResult, FakeResponse, Peers }
import ../pages
import ./fake_registry {
  FakeRegistry, requests_for, run_crawl, two_equal_orders, with_plain_registry,
}

with scenarios, Peers = FakeRegistry {}

test "a page that's refused ends the list, and the subjects before it are checked" {
  first_page = FakeResponse { body: json.encode(pages.names(100)) }
  Peers.odd_replies["subjects"] = [first_page, FakeResponse { status: 400 }]
  with_plain_registry(pages.names(150).map(name => (name, two_equal_orders)), () => {
    stdout = "NOT CHECKED: subjects that weren't listed: the registry answered with status 400\n"
      + pages.names(100).map(name => "{name} v1 -> v2: compatible\n").join("")
      + "100 subjects, 100 pairs: 100 compatible, 0 incompatible, 0 undecided. "
      + "The check is INCOMPLETE.\n"
    expect run_crawl() == CommandResult { exit_code: 3, stdout }
    expect requests_for("subjects").size == 2
  })
}
