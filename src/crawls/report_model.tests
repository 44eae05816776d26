// Crawls of generated registries, compared with a model that shares no code with the crawler.
import server/scenarios { CommandResult, Peers }
import ./fake_registry { FakeRegistry, Stored, Version, run_crawl, run_fetching, with_registry }

with scenarios, Peers = FakeRegistry {}

type Versions = List<Stored> where it.size <= 5
type Histories = List<Versions> where it.size <= 4
type Request = Int where 1 <= it <= 30

fn expected_verdict(older: Stored, newer: Stored) -> Str {
  match (older, newer) {
    (:broken, _) | (_, :broken) => "UNDECIDED"
    (:narrow, :wide) => "INCOMPATIBLE forward"
    (:wide, :narrow) => "INCOMPATIBLE backward"
    else => "compatible"
  }
}

fn expected_pairs(subject: Str, versions: [Stored]) -> List<Text> {
  kept = List.filled_by(versions.size, i => i).filter(i => versions[i] != :deleted)
  List.filled_by(max(kept.size - 1, 0), i => {
    (older, newer) = (kept[i], kept[i + 1])
    "{subject} v{older + 1} -> v{newer + 1}: {expected_verdict(versions[older], versions[newer])}"
  })
}

fn expect_pairs(run: CommandResult, expected: [Text]) {
  incompatible = expected.count(line => line.contains("INCOMPATIBLE"))
  undecided = expected.count(line => line.contains("UNDECIDED"))
  expect run.stdout.lines().filter(line => line.starts_with("s")).map(line => Text(line))
    == expected
  expect run.stdout.contains(
    ": {expected.size - incompatible - undecided} compatible, {incompatible} incompatible, {undecided} undecided."
  )
  is_incomplete = undecided > 0 or Peers.subjects.is_empty()
  expect run.exit_code == if is_incomplete { 3 } else if incompatible > 0 { 1 } else { 0 }
}

test "any small registry gets the model's pairs and exit code" (
  subjects: Histories,
  throttled: [Request; 2],
) {
  var stored = List<(Text, List<Version>)>(), expected = List<Text>()
  for i, versions in subjects {
    stored.push(("s{i}", versions.map(version => version.version())))
    expected.append(expected_pairs("s{i}", versions))
  }

  Peers.throttled = copy throttled[..]
  with_registry(stored, () => expect_pairs(run_crawl(), expected))
}

type Last = Int where 1 <= it <= 5

// A version is needed unless enough newer ones exist to make all of the pairs.
fn expected_fetches(subject: Str, versions: [Stored], last: Int) -> List<Text> {
  if versions.size == 1 { return [] }
  List
    .filled_by(versions.size, i => i + 1)
    .filter(number => versions[number..].count(newer => newer != :deleted) <= last)
    .map(number => "{subject}/{number}")
}

test "with --last, any small registry gets the model's newest pairs, and no other requests" (
  subjects: Histories,
  last: Last,
) {
  var stored = List<(Text, List<Version>)>(), expected = List<Text>(), fetches = List<Text>()
  for i, versions in subjects {
    stored.push(("s{i}", versions.map(version => version.version())))
    expected.extend(expected_pairs("s{i}", versions).last_items(last))
    fetches.append(expected_fetches("s{i}", versions, last))
  }

  Peers.per_second = 1000
  with_registry(stored, () => expect_pairs(run_fetching(fetches, "--last {last}"), expected))
}
