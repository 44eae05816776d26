// Helpers for the tests that run several crawls with one `--state` folder. In those tests, a short
// run is one with `--last`, and a full run is one without.
import server/scenarios {
  CommandResult, HostProcess, Peers, main_host, run_command, start_command, wait_for,
}
import ../schemas { int, long }
import ./fake_registry {
  FakeRegistry, Version, has_arrived, is_followed_by_pause, numbered, order, pairs_in, run_crawl,
  two_equal_orders, with_plain_registry,
}

with scenarios, Peers = FakeRegistry {}

pub fn with_usual_registry(scene: fn()) {
  orders: List<Version> = [order(long), order(long), order(int)]
  with_plain_registry([("orders", orders), ("users", two_equal_orders)], scene)
}

pub const saving = "--state saved"
pub const usual_options = "--limit 1000 --state saved"

pub const usual_report = """
  orders v1 -> v2: compatible
  orders v2 -> v3: INCOMPATIBLE backward
    backward: Order.id: written as long, but read as int
  users v1 -> v2: compatible
  2 subjects, 3 pairs: 2 compatible, 1 incompatible, 0 undecided.\n
  """

pub const usual_result = CommandResult { exit_code: 1, stdout: usual_report }

pub fn all_files() -> Map<Text, List<u8>> { main_host().edit_disk(disk => copy disk.files) }

pub fn expect_refusal(arguments: Str, line: Str) {
  (requests, files) = (Peers.arrivals.size, all_files())
  expect run_command(arguments) == CommandResult { exit_code: 2, stderr: "schema-crawl: {line}\n" }
  expect Peers.arrivals.size == requests and all_files() == files
}

pub fn start_until(path: Str, options: Str = usual_options) -> HostProcess {
  process = start_command(options)
  wait_for(10m, () => has_arrived(path))
  process
}

pub fn kill(process: HostProcess) {
  process.signal(:kill)
  expect process.wait_for_exit(1s) is not none
}

// Whether the next run's first request comes that long after the latest one, and little longer.
pub fn resumes_after(gap: Duration, stderr: Str, options: Str = usual_options) -> Bool {
  first = Peers.arrivals.size
  expect run_command(options) == CommandResult { ..usual_result, stderr }
  is_followed_by_pause(first - 1, gap)
}

pub fn is_within_limit(n: Int, per: Duration) -> Bool {
  every i in n..Peers.arrivals.size { Peers.arrivals[i].at - Peers.arrivals[i - n].at >= per }
}

pub const all_versions: List<Text> = ["orders/1", "orders/2", "orders/3", "users/1", "users/2"]
pub const newest_versions: List<Text> = ["orders/3", "users/2"]

pub fn versions_files() -> List<Text> {
  all_files().keys().filter(name => name.ends_with(".versions"))
}

pub fn recreate_orders() {
  Peers.subjects["orders"] = numbered([order(int), order(long), order(long)])
}

// Runs the scene after a full run. The one break is between the two oldest versions of orders.
pub fn after_full_run(scene: fn(CommandResult)) {
  with_usual_registry(() => {
    Peers.subjects["orders"] = numbered([order(long), order(int), order(int), order(int)])
    full = run_crawl(saving)
    expect full.exit_code == 1 and pairs_in(full).size == 4
    scene(full)
  })
}

pub fn add_orders(numbers: [Int]) {
  for number in numbers { Peers.subjects["orders"][number] = order(int) }
}
