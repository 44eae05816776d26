// What the report says of a registry that works.
import server/scenarios { CommandResult, Peers }
import ../schemas { int, long }
import ./fake_registry { FakeRegistry, bare, order, run_crawl, with_plain_registry }

with scenarios, Peers = FakeRegistry {}

test "an error type is compared as a record is" {
  error = bare(order(int).schema.replace(`"record"`, `"error"`))
  with_plain_registry([("orders", [order(long), error])], () => {
    stdout = """
      orders v1 -> v2: INCOMPATIBLE backward
        backward: Order.id: written as long, but read as int
      1 subject, 1 pair: 0 compatible, 1 incompatible, 0 undecided.\n
      """
    expect run_crawl() == CommandResult { exit_code: 1, stdout }
  })
}
