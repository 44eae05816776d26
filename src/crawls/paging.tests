// Pages of subjects that go wrong.
import json
import server/scenarios { Behavior, CommandResult, FakeResponse, Peers, set_peer_behavior }
import ../pages { Pager, Reply, in_rotation }
import ../schemas { int, string }
import ./fake_registry {
  Change, FakeRegistry, Version, bare, requests_for, run_crawl, subjects_of, two_equal_orders,
  two_ints, two_subjects, with_plain_registry, with_registry,
}

with scenarios, Peers = FakeRegistry {}

test "each pair is reported once, wherever a page repeats or a pause falls" {
  names: [Text] = ["a", "b", "c", "d", "e"]
  expected = names.map(name => "{name} v1 -> v2: compatible")
    + ["5 subjects, 5 pairs: 5 compatible, 0 incompatible, 0 undecided."]
  Peers.pager.script = List.filled(each(0..5), Reply.early(1)) + [Reply.repeat]
  Peers.throttled = [each(1, 3, 9, 10, 20)]
  with_registry(names.map(name => (name, two_ints)), () => {
    run = run_crawl()
    expect run.exit_code == 0 and run.stdout.lines().map(line => Text(line)) == expected
    expect run.stderr.contains("status 429, so trying again in 90s")
  })
}

// Crawls a registry in which only the last subject is incompatible.
fn expect_crawl(count: Int, script: [Reply], exit_code: Int, report: [Text]) {
  all = pages.names(count)
  subjects: List<(Text, List<Version>)> = all.map(name => {
    (name, [bare(int), bare(if name == all.last() { string } else { int })])
  })

  Peers.pager = Pager { script }
  with_registry(subjects, () => {
    run = run_crawl()
    expect run.stdout.lines().map(line => Text(line)) == report
    expect run.exit_code == exit_code
  })
}

fn compatible_lines(count: Int) -> List<Text> {
  pages.names(count).map(name => "{name} v1 -> v2: compatible")
}

fn expect_whole_report(count: Int, script: [Reply]) {
  ending: List<Text> = [
    "s{count - 1} v1 -> v2: INCOMPATIBLE backward and forward",
    "  backward: (top level): written as int, but read as string",
    "  forward: (top level): written as string, but read as int",
    "{count} subjects, {count} pairs: {count - 1} compatible, 1 incompatible, 0 undecided.",
  ]
  expect_crawl(count, script, 1, compatible_lines(count - 1) + ending)
}

fn expect_only_first_page(script: [Reply]) {
  var report: List<Text> = [
    "NOT CHECKED: subjects that weren't listed: the registry's pages stopped advancing",
  ]
  report.append(compatible_lines(100))
  report.push(
    "100 subjects, 100 pairs: 100 compatible, 0 incompatible, 0 undecided. The check is INCOMPLETE."
  )
  expect_crawl(150, script, 3, report)
}

test "repeated pages don't end the list" {
  expect_whole_report(150, [:right, :repeat, :right, :repeat, :repeat])
}

test "empty pages don't end the list" { expect_whole_report(150, [:right, :empty, :empty]) }
test "a short page doesn't end the list" { expect_whole_report(250, [:right, :cut(40)]) }

test "one or two empty pages at the start aren't an empty registry" {
  expect_whole_report(150, List.filled(each(1, 2), Reply.empty))
}

test "a crawl that lists no subject is incomplete" {
  report: [Text] = [
    "NOT CHECKED: subjects that weren't listed: the registry lists no subjects",
    "0 subjects, 0 pairs: 0 compatible, 0 incompatible, 0 undecided. The check is INCOMPLETE.",
  ]
  expect_crawl(each(0, 150), [:empty, :empty, :empty], 3, report)
}

test "a copy of a later page isn't taken for the first" {
  expect_whole_report(300, [:right, :repeat, :right, :repeat, :repeat, :repeat])
}

test "a whole list is complete when every second page begins early" {
  expect_whole_report(150, in_rotation([:right, :early(5)]))
}

test "a whole list is complete when the overlap keeps changing" {
  expect_whole_report(1000, in_rotation(List.filled_by(11, shift => Reply.early(shift))))
}

test "subjects that are added at the front are checked, even if pages overlap" {
  (count, added, after_page, overlap) = each((200, 200, 3, 0), (200, 200, 3, 1), (310, 300, 2, 50))
  all = pages.names(added, "a") + pages.names(count)
  Peers.pager = Pager { script: in_rotation([:early(overlap)]) }
  grown = subjects_of(all.map(name => (name, two_ints)))
  Peers.change = Change { after: after_page, path: "subjects", subjects: grown }
  with_registry(pages.names(count).map(name => (name, two_ints)), () => {
    run = run_crawl()
    expect run.exit_code == 0
    expect run.stdout.lines().last()
      == "{all.size} subjects, {all.size} pairs: {all.size} compatible, 0 incompatible, 0 undecided."
  })
}

test "the check is incomplete if only the first page is ever sent" {
  later = each(Reply.empty, Reply.repeat)
  expect_only_first_page([Reply.right] + in_rotation([later]))
}

test "if one page repeats forever, its subjects are checked once and the rest are missed aloud" {
  with_registry(two_subjects, () => {
    Peers.pager.usual = :repeat
    run = run_crawl()
    expect run.exit_code == 3
    expect run.stdout.lines() == [
      "NOT CHECKED: subjects that weren't listed: the registry's pages stopped advancing",
      "a v1 -> v2: compatible",
      "b v1 -> v2: compatible",
      "2 subjects, 2 pairs: 2 compatible, 0 incompatible, 0 undecided. The check is INCOMPLETE.",
    ]
  })
}

test "a registry that has no list of subjects isn't an empty one" {
  with_registry(two_subjects, () => {
    behavior = Behavior { path: "/subjects", response: :status(404), body: `{"error_code": 40401}` }
    set_peer_behavior("registry", behavior)
    run = run_crawl()
    expect run.exit_code == 3
      and run.stdout.starts_with(
        "NOT CHECKED: subjects that weren't listed: the registry has no list of subjects\n"
      )
  })
}

test "a page that's refused ends the list, and the subjects before it are checked" {
  first_page = FakeResponse { body: json.encode(pages.names(100)) }
  Peers.odd_replies["subjects"] = [first_page, FakeResponse { status: 400 }]
  with_plain_registry(pages.names(150).map(name => (name, two_equal_orders)), () => {
    stdout = "NOT CHECKED: subjects that weren't listed: the registry answered with status 400\n"
      + pages.names(100).map(name => "{name} v1 -> v2: compatible\n").join("")
      + "100 subjects, 100 pairs: 100 compatible, 0 incompatible, 0 undecided. "
      + "The check is INCOMPLETE.\n"
    expect run_crawl() == CommandResult { exit_code: 3, stdout }
    expect requests_for("subjects").size == 2
  })
}
