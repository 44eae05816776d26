// Schemas that use types from other subjects.
import server/scenarios { CommandResult, Peers }
import ../schemas { field, long, record }
import ./fake_registry { FakeRegistry, bare, order, run_crawl, with_plain_registry }

with scenarios, Peers = FakeRegistry {}

test "references to two versions of one subject leave the pair undecided" {
  money = bare(record("Money", [field("cents", long)]))
  tax = bare(record("Tax", [field("due", `"Money"`)])).referring_to([("money", 1)])
  fields = [field("id", long), field("total", `"Money"`), field("tax", `"Tax"`)]
  taxed = bare(record("Order", fields)).referring_to([("money", 2), ("tax", 1)])
  with_plain_registry(
    [("money", [money, money]), ("tax", [tax]), ("orders", [order(long), taxed])],
    () => {
      stdout = """
        money v1 -> v2: compatible
        orders v1 -> v2: UNDECIDED
          v2: invalid Avro: the type Money is defined twice
        3 subjects, 2 pairs: 1 compatible, 0 incompatible, 1 undecided. The check is INCOMPLETE.\n
        """
      expect run_crawl() == CommandResult { exit_code: 3, stdout }
    },
  )
}
