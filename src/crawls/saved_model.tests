// Many runs with one folder, compared with a model that shares no code with the crawler.
import server/scenarios { FakeResponse, Peers, start_command, wait_for }
import ./fake_registry {
  FakeRegistry, Present, Version, has_arrived, option_for, run_crawl, run_fetching,
}
import ./saved_runs { kill, saving, usual_options, with_usual_registry }

with scenarios, Peers = FakeRegistry {}

type Number = Int where 1 <= it <= 4

// A run's `trouble` is with its request for one version.
type Trouble = bad_request | refused_key | killed
type Last = Int where 1 <= it <= 2
type Round { layouts: [Present?; 4], last: Last?, trouble: (Number, Trouble)? }
type Rounds = List<Round> where 2 <= it.size <= 5

// The versions that a run has to fetch, and those that it goes by, given what's been saved.
data Plan { fetches: List<Int>, versions: Map<Int, Version> }

fn plan(saved: Map<Int, Version>, listed: Map<Int, Version>, last: Int?, failing: [Int]) -> Plan {
  if listed.size == 1 { return Plan { fetches: [], versions: Map() } }
  newest = listed.keys().filter(number => saved.has(number)).max()
  is_unchanged =
    newest is some(number) and not failing.has(number) and saved[number] == listed[number]
  var result = Plan { fetches: [], versions: Map() }
  for number, version in listed {
    if is_unchanged and saved.has(number) and newest != number {
      result.versions[number] = saved[number]
    } else if newest == number or is_in_pair(number, listed, last) {
      result.fetches.push(number)
      if not failing.has(number) { result.versions[number] = version }
    }
  }

  result
}

fn is_in_pair(number: Int, listed: Map<Int, Version>, last: Int?) -> Bool {
  count = last else return true
  listed.count((newer, _) => newer > number) <= count
}

// A short run throws away nothing that's still listed, unless it has seen a change.
fn saved_after(
  saved: Map<Int, Version>,
  listed: Map<Int, Version>,
  last: Int?,
  versions: Map<Int, Version>,
) -> Map<Int, Version> {
  is_changed = saved.any((number, version) => versions.has(number) and versions[number] != version)
  is_lost = listed.any((number, _) => saved.has(number) and not versions.has(number))
  if versions.is_empty() or (last is not none and is_lost and not is_changed) {
    saved
  } else {
    versions
  }
}

test "however the registry changes and earlier runs end, a run's report is a fresh one's" (
  rounds: Rounds,
) {
  with_usual_registry(() => {
    _ = Peers.subjects.swap_remove("users")
    var saved = Map<Int, Version>()
    for round in rounds {
      var listed = Map<Int, Version>()
      for i, layout in round.layouts {
        if layout is some(chosen) { listed[i + 1] = chosen.version() }
      }

      if listed.is_empty() { continue }
      Peers.subjects["orders"] = listed
      Peers.odd_replies = Map()
      Peers.arrivals = []
      saved = if round.trouble is some((number, trouble)) {
        troubled_run(saved, listed, round.last, number, trouble)
      } else {
        expected = plan(saved, listed, round.last, [])
        run = run_fetching(
          expected.fetches.map(number => "orders/{number}"),
          "{saving} {option_for(round.last)}",
        )

        // The one exception: an older version is replaced, and the newest saved one isn't.
        for number, version in expected.versions { Peers.subjects["orders"][number] = version }
        expect run == run_crawl(option_for(round.last))
        saved_after(saved, listed, round.last, expected.versions)
      }
    }
  })
}

// Returns what's saved afterward.
fn troubled_run(
  saved: Map<Int, Version>,
  listed: Map<Int, Version>,
  last: Int?,
  number: Int,
  trouble: Trouble,
) -> Map<Int, Version> {
  path = "subjects/orders/versions/{number}"
  status = if trouble is :bad_request { 400 } else { 403 }
  Peers.odd_replies[path] = [FakeResponse { status, delay_ms: 2000 }]
  process = start_command("{usual_options} {option_for(last)}")
  wait_for(1m, () => has_arrived(path) or process.exit_code() is not none)
  if trouble is :killed and has_arrived(path) {
    kill(process)
    return saved
  }

  is_incomplete =
    has_arrived(path) and (trouble is :refused_key or is_in_pair(number, listed, last))
  expect process.wait_for_exit(1m) is some(code) and (code == 3 or not is_incomplete)
  failing = listed.keys()
    .filter(other => other == number or not has_arrived("subjects/orders/versions/{other}"))
  saved_after(saved, listed, last, plan(saved, listed, last, failing).versions)
}
