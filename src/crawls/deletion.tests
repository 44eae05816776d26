// Subjects and versions that are deleted while a crawl is checking them.
import server/scenarios { CommandResult, Peers }
import ../schemas { int, long }
import ./fake_registry {
  Change, FakeRegistry, Present, Version, bare, deleted, numbered, only_users, option_for, order,
  run_crawl, with_plain_registry, with_registry,
}
import ./saved_runs { add_orders, saving, with_usual_registry }

with scenarios, Peers = FakeRegistry {}

test "what's deleted during the crawl is left out, and its neighbours become a pair" {
  with_registry([("gone", []), ("orders", [bare(int), deleted, bare(int)])], () => {
    stdout = "orders v1 -> v3: compatible\n"
      + "1 subject, 1 pair: 1 compatible, 0 incompatible, 0 undecided.\n"
    expect run_crawl() == CommandResult { stdout }
  })
}

test "a crawl whose listed subjects have all been deleted passes" {
  with_plain_registry([("orders", []), ("users", [])], () => {
    stdout = "0 subjects, 0 pairs: 0 compatible, 0 incompatible, 0 undecided.\n"
    expect run_crawl() == CommandResult { stdout }
  })
}

// It stays in the list of subjects, but only this many more requests about it are answered.
fn delete_orders_after(requests: Size) {
  var subjects = Peers.subjects
  subjects["orders"] = Map()
  Peers.change = Change { after: requests, path: "subjects/orders/", subjects }
}

fn count_requests_below(path: Str) -> Int {
  Peers.arrivals.count(arrival => arrival.path.starts_with(path))
}

test "a deleted subject's saved break doesn't fail a short run" {
  with_usual_registry(() => {
    Peers.subjects["orders"] = numbered([order(long), order(int)])
    expect run_crawl(saving).exit_code == 1
    add_orders([3])
    delete_orders_after(2)
    expect run_crawl("{saving} --last 1") == only_users(1)
  })
}

test "a deleted subject's other versions aren't asked for" {
  with_usual_registry(() => {
    Peers.subjects["orders"] = numbered(List.filled(200, order(long)))
    delete_orders_after(1)
    expect run_crawl("--last 1") == only_users(1)
    expect count_requests_below("subjects/orders/versions/") == 1
  })
}

test "a subject whose versions have all been deleted isn't counted" {
  last: Int? = each(some(1), none)
  with_usual_registry(() => {
    Peers.subjects["orders"] = numbered(List.filled(200, deleted))
    expect run_crawl(option_for(last)) == only_users(last)
  })
}

test "a deleted subject's pairs that were already judged aren't reported" {
  with_usual_registry(() => {
    Peers.subjects["orders"] = numbered([order(long), order(int), order(int), order(int)])
    delete_orders_after(3)
    expect run_crawl() == only_users(none)
  })
}

test "a reference to a deleted subject leaves the pair that needs it undecided" {
  with_usual_registry(() => {
    Peers.subjects["users"][2] = order(long).referring_to([("orders", 1)], `"Order"`)
    delete_orders_after(0)
    run = run_crawl()
    expect run.exit_code == 3
    expect run.stdout.lines() == [
      "users v1 -> v2: UNDECIDED",
      "  v2: its reference orders v1: it doesn't exist",
      "1 subject, 1 pair: 0 compatible, 0 incompatible, 1 undecided. The check is INCOMPLETE.",
    ]
  })
}

// ## A deletion at any moment

type Lifetime = Int where 0 <= it <= 6
type SavedCount = Int where 1 <= it <= 4
type Last = Int where 1 <= it <= 2

// A version may refer to the subject's first, which is one more way to hear of the deletion.
type Draft { stored: Present, refers_to_first: Bool }

fn Draft.version(self) -> Version {
  @stored.version().referring_to(if @refers_to_first { [("orders", 1)] } else { [] }, `"A"`)
}

test "once a subject is said to be deleted, it's neither asked about nor reported" (
  drafts: [Draft; 4],
  saved: SavedCount?,
  last: Last?,
  lifetime: Lifetime,
) {
  versions = drafts.map(draft => draft.version())
  with_usual_registry(() => {
    if saved is some(count) {
      Peers.subjects["orders"] = numbered(versions[..count])
      _ = run_crawl(saving)
    }

    Peers.subjects["orders"] = numbered(versions)
    undisturbed = run_crawl(option_for(last))
    delete_orders_after(lifetime)
    Peers.arrivals = []
    run = run_crawl("{saving} {option_for(last)}")
    asked = count_requests_below("subjects/orders/")
    expect asked <= lifetime + 1
    expect run == if asked > lifetime { only_users(last) } else { undisturbed }
  })
}
