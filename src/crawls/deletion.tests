// Subjects and versions that are deleted while a crawl is checking them.
import server/scenarios { CommandResult, Peers }
import ../schemas { int }
import ./fake_registry {
  FakeRegistry, bare, deleted, run_crawl, with_plain_registry, with_registry,
}

with scenarios, Peers = FakeRegistry {}

test "what's deleted during the crawl is left out, and its neighbours become a pair" {
  with_registry([("gone", []), ("orders", [bare(int), deleted, bare(int)])], () => {
    stdout = "orders v1 -> v3: compatible\n"
      + "1 subject, 1 pair: 1 compatible, 0 incompatible, 0 undecided.\n"
    expect run_crawl() == CommandResult { stdout }
  })
}

test "a crawl whose listed subjects have all been deleted passes" {
  with_plain_registry([("orders", []), ("users", [])], () => {
    stdout = "0 subjects, 0 pairs: 0 compatible, 0 incompatible, 0 undecided.\n"
    expect run_crawl() == CommandResult { stdout }
  })
}
