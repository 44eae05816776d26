// Short runs, which have `--last`, in a folder that they share with full runs.
import server/scenarios { CommandResult, FakeResponse, Peers, write_file }
import ../schemas { int, long }
import ./fake_registry {
  FakeRegistry, numbered, order, pairs_in, run_crawl, run_fetching, version_gone,
}
import ./saved_runs {
  add_orders, after_full_run, all_versions, saving, usual_result, versions_files,
  with_usual_registry,
}

with scenarios, Peers = FakeRegistry {}

fn fetches_of_orders(numbers: [Int]) -> List<Text> {
  numbers.map(number => "orders/{number}") + ["users/2"]
}

fn run_short(numbers: [Int]) -> CommandResult {
  run_fetching(fetches_of_orders(numbers), "{saving} --last 1")
}

fn expect_fresh_report(numbers: [Int]) {
  expect run_fetching(fetches_of_orders(numbers), saving) == run_crawl()
}

fn short_result(older: Int, newer: Int) -> CommandResult {
  stdout = """
    orders v{older} -> v{newer}: compatible
    users v1 -> v2: compatible
    2 subjects, 2 pairs: 2 compatible, 0 incompatible, 0 undecided. Limited by --last 1.\n
    """
  CommandResult { stdout }
}

test "a short run uses what a full one saved, and leaves it for the next" {
  after_full_run(full => {
    expect run_short([4]) == short_result(3, 4)
    expect run_fetching(["orders/4", "users/2"], saving) == full
  })
}

test "a short run saves a new version beside the older ones" {
  after_full_run(_ => {
    add_orders([5])
    expect run_short([4, 5]) == short_result(4, 5)
    run = run_fetching(["orders/5", "users/2"], saving)
    expect run.exit_code == 1 and pairs_in(run).size == 5
  })
}

test "a full run uses what a short one saved" {
  with_usual_registry(() => {
    expect run_fetching(all_versions[1..], "{saving} --last 1").exit_code == 1
    expect run_fetching(["orders/1", "orders/3", "users/2"], saving) == usual_result
  })
}

test "saved versions that are all older than a short run's pairs are kept for one request" {
  after_full_run(_ => {
    add_orders([5, 6, 7])
    expect run_short([4, 6, 7]) == short_result(6, 7)
    expect run_short([7]) == short_result(6, 7)
    expect_fresh_report([5, 7])
  })
}

test "a short run doesn't follow the references of a version from before its pairs" {
  after_full_run(_ => {
    add_orders([5, 6])
    Peers.subjects["orders"][4] = order(int).referring_to([("users", 1)], `"A"`)
    expect run_short([4, 5, 6]) == short_result(5, 6)
  })
}

test "a short run's versions don't vouch for those of a subject that's been created again" {
  (count, short, full) = each((4, [3, 4][..], [1, 2, 4][..]), (6, [4, 5, 6][..], [1, 2, 3, 6][..]))
  after_full_run(_ => {
    Peers.subjects["orders"] = numbered(List.filled(count, order(long)))
    Peers.subjects["orders"][1] = order(int)
    expect run_short(short) == short_result(count - 1, count)
    expect_fresh_report(full)
  })
}

test "a short run keeps the older versions if the newest saved one can't be fetched" {
  after_full_run(full => {
    Peers.odd_replies["subjects/orders/versions/4"] = [FakeResponse { status: 400 }]
    expect pairs_in(run_short([3, 4]))[0] == "orders v3 -> v4: UNDECIDED"
    expect run_fetching(["orders/4", "users/2"], saving) == full
  })
}

test "a short run keeps the older versions if the newest saved one is deleted as it runs" {
  after_full_run(_ => {
    Peers.odd_replies["subjects/orders/versions/4"] = [version_gone]
    expect run_short([2, 3, 4]) == short_result(2, 3)
    _ = Peers.subjects["orders"].swap_remove(4)
    expect_fresh_report([3])
  })
}

test "a saved version from before a short run's pairs can fail without changing its report" {
  reply = each(version_gone, FakeResponse { status: 400 })
  after_full_run(_ => {
    add_orders([5, 6])
    Peers.odd_replies["subjects/orders/versions/4"] = [reply]
    expect run_short([4, 5, 6]) == short_result(5, 6)
    expect_fresh_report([4, 5, 6])
  })
}

test "the newest saved version is fetched once when it takes the place of a deleted one" {
  after_full_run(_ => {
    add_orders([5, 6])
    Peers.odd_replies["subjects/orders/versions/5"] = [version_gone]
    expect run_short([4, 5, 6]) == short_result(4, 6)
    _ = Peers.subjects["orders"].swap_remove(5)
    expect_fresh_report([6])
  })
}

test "a short run leaves a file that it failed to read" {
  after_full_run(full => {
    run = simulate(replay: "error(Fs.read, 2, failed(other))", () => run_short([3, 4]))
    expect run.stdout == short_result(3, 4).stdout and run.stderr.contains("damaged or unreadable")
    expect run_fetching(["orders/4", "users/2"], saving) == full
  })
}

test "a short run replaces a file that's damaged" {
  after_full_run(_ => {
    for name in versions_files() { write_file(name, "garbage") }
    run = run_fetching(["orders/3", "orders/4", "users/1", "users/2"], "{saving} --last 1")
    expect run.stdout == short_result(3, 4).stdout
    expect run_short([4]) == short_result(3, 4)
  })
}

test "a short run that's stopped keeps the older versions" {
  refused = each(6, 4)
  after_full_run(_ => {
    add_orders([5, 6])
    Peers.odd_replies["subjects/orders/versions/{refused}"] = [FakeResponse { status: 403 }]
    run = run_crawl("{saving} --last 1")
    expect run.exit_code == 3
    expect run.stdout.ends_with(" Limited by --last 1. The check is INCOMPLETE.\n")
    expect_fresh_report([4, 5, 6])
  })
}
