// Schemas that use types from other subjects.
import server/scenarios {
  Behavior, CommandResult, FakeResponse, Peers, checkpoint, set_peer_behavior, start_command,
}
import ../schemas { field, int, long, record }
import ./fake_registry {
  FakeRegistry, Version, asking_to_wait, bare, deleted, order, pairs_in, requests_for, run_crawl,
  with_plain_registry, with_registry,
}

with scenarios, Peers = FakeRegistry {}

const priced = bare(record("Order", [field("total", `"Money"`)]))

test "a change in a referenced type breaks the subjects that use it" {
  tax = bare(record("Tax", [field("due", `"Money"`)])).referring_to([("money", 2)])
  before = priced.referring_to([("money", 1)])
  fields = [field("total", `"Money"`), field("tax", `"Tax"`)]
  after = bare(record("Order", fields)).referring_to([("tax", 1), ("money", 2)])
  money = [long, int].map(cents => bare(record("Money", [field("cents", cents)])))
  with_registry([("money", money), ("orders", [before, after, after]), ("tax", [tax])], () => {
    since = checkpoint()
    expect run_crawl().stdout.lines()[2..6] == [
      "orders v1 -> v2: INCOMPATIBLE backward",
      "  backward: Order.tax: not written, but read as record Tax with no default",
      "  backward: Money.cents: written as long, but read as int",
      "orders v2 -> v3: compatible",
    ]
    expect since.outgoing_calls("GET /subjects/tax/versions/1").size == 1
  })
}

test "a reference that's missing or circular leaves the pair undecided" {
  (target, reason) = each(
    ("gone", "its reference gone v1: it doesn't exist"),
    ("orders", "invalid Avro: the type Money isn't defined"),
  )
  user = priced.referring_to([(target, 1)])
  with_registry([("gone", [deleted]), ("orders", [user, order(int)])], () => {
    expect run_crawl().stdout.starts_with("orders v1 -> v2: UNDECIDED\n  v1: {reason}\n")
  })
}

test "references to two versions of one subject leave the pair undecided" {
  money = bare(record("Money", [field("cents", long)]))
  tax = bare(record("Tax", [field("due", `"Money"`)])).referring_to([("money", 1)])
  fields = [field("id", long), field("total", `"Money"`), field("tax", `"Tax"`)]
  taxed = bare(record("Order", fields)).referring_to([("money", 2), ("tax", 1)])
  with_plain_registry(
    [("money", [money, money]), ("tax", [tax]), ("orders", [order(long), taxed])],
    () => {
      stdout = """
        money v1 -> v2: compatible
        orders v1 -> v2: UNDECIDED
          v2: invalid Avro: the type Money is defined twice
        3 subjects, 2 pairs: 1 compatible, 0 incompatible, 1 undecided. The check is INCOMPLETE.\n
        """
      expect run_crawl() == CommandResult { exit_code: 3, stdout }
    },
  )
}

test "a key that's refused for a reference stops the crawl too" {
  user = priced.referring_to([("money", 1)])
  with_registry([("a", [user, user]), ("money", [bare(record("Money", []))])], () => {
    set_peer_behavior("registry", Behavior {
      path: "/subjects/money/versions/1",
      response: :status(401),
    })

    since = checkpoint()
    run = run_crawl()
    expect run.exit_code == 3 and run.stdout.starts_with("NOT CHECKED: the rest of the registry: ")
    expect since.outgoing_calls("GET").last() is some(call) and call.contains("/money/versions/1")
  })
}

// ## A reference that keeps failing

const money_path = "subjects/money/versions/1"
const server_error = FakeResponse { status: 500 }

// Each of these subjects has three equal versions that refer to money v1, its only version.
fn crawl_users_of_money(names: [Text], money_replies: [FakeResponse]) -> CommandResult {
  var run = CommandResult {}
  Peers.per_second = 1000
  Peers.odd_replies[money_path] = money_replies
  var subjects: List<(Text, List<Version>)> = [("money", [bare(record("Money", []))])]
  for name in names {
    subjects.push((name, List.filled(3, priced.referring_to([("money", 1)]))))
  }

  with_registry(subjects, () => {
    process = start_command("--limit 1000")
    exit_code = process.wait_for_exit(1h) else panic("the crawl didn't end")
    run = CommandResult { exit_code, stdout: process.stdout() }
  })

  run
}

test "a reference that has used up its attempts gets just one for each later version" {
  run = crawl_users_of_money(["orders"], List.filled(100, server_error))
  expect run.exit_code == 3 and requests_for(money_path).size == 10
  expect pairs_in(run) == ["orders v1 -> v2: UNDECIDED", "orders v2 -> v3: UNDECIDED"]
}

test "a reference that comes back is used from then on" {
  run = crawl_users_of_money(["orders"], List.filled(8, server_error))
  expect run.exit_code == 3 and requests_for(money_path).size == 9
  expect pairs_in(run) == ["orders v1 -> v2: UNDECIDED", "orders v2 -> v3: compatible"]
}

table Setback      | status: Int | pause: Duration? | is_failure: Bool {
  error            | 500         | none             | true
  dropped          | 0           | none             | true
  error_with_pause | 500         | 20s              | true
  throttled        | 429         | 20s              | false
  refused          | 400         | none             | false
}

type Errors = Int where 0 <= it <= 9  // in a row, before another setback
type Setbacks = List<(Errors, Setback)> where it.size <= 4

fn Setback.reply(self) -> FakeResponse {
  reply = FakeResponse { status: @status }
  pause = @pause else return reply
  asking_to_wait(reply, "{pause.seconds()}")
}

test "however a shared reference fails, only one version waits out all of its retries" (
  setbacks: Setbacks,
) {
  script = setbacks.flat_map(((errors, setback)) => List.filled(errors, Setback.error) + [setback])
  run = crawl_users_of_money(["a", "b"], script.map(setback => setback.reply()))

  // `unread` counts how many of the six versions have given up on it.
  var asked = 0, attempts = 8, unread = 0, failures = 0
  for setback in script {
    if unread == 6 { break }
    if setback.is_failure { failures += 1 }
    if failures == attempts or setback == :refused {
      // The version gives up, and the crawl goes on as soon as the registry allows.
      at = requests_for(money_path)[asked]
      if Peers.arrivals.get(at + 1) is some(next) {
        pause = setback.pause else 0s
        expect pause <= next.at - Peers.arrivals[at].at < pause + 100ms
      }

      if failures == attempts { attempts = 1 }
      unread += 1
      failures = 0
    }

    asked += 1
  }

  expect requests_for(money_path).size == if unread == 6 { asked } else { asked + 1 }
  expect pairs_in(run).map(line => line.ends_with("UNDECIDED"))
    == [0, 1, 3, 4].map(older => older < unread)[..]
}
