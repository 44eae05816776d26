// Subjects and versions that are deleted while a crawl is checking them.
import server/scenarios { CommandResult, Peers }
import ./fake_registry { FakeRegistry, run_crawl, with_plain_registry }

with scenarios, Peers = FakeRegistry {}

test "a crawl whose listed subjects have all been deleted passes" {
  with_plain_registry([("orders", []), ("users", [])], () => {
    stdout = "0 subjects, 0 pairs: 0 compatible, 0 incompatible, 0 undecided.\n"
    expect run_crawl() == CommandResult { stdout }
  })
}
