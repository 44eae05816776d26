// Replies that make a crawl wait, and ask again.
import time
import server/scenarios { CommandResult, FakeResponse, Peers, move_clock }
import ../schemas { int, long }
import ./fake_registry {
  FakeRegistry, asking_to_wait, is_followed_by_pause, only_users, order, requests_for, run_crawl,
  subject_gone, two_equal_orders, two_ints, with_plain_registry, with_registry,
}

with scenarios, Peers = FakeRegistry {}

test "a request that gets a 408 is sent again a second later" {
  path = "subjects/users/versions/2"
  Peers.odd_replies[path] = [FakeResponse { status: 408 }]
  with_plain_registry([("users", two_equal_orders)], () => {
    stderr = "the registry answered with status 408, so trying again in 1s\n"
    expect run_crawl() == CommandResult { ..only_users(), stderr }
    [first, second] = requests_for(path) else panic("it's asked for twice")
    expect second == first + 1 and is_followed_by_pause(first, 1s)
  })
}

// ## Retry-After

const list_path = "subjects/orders/versions"

// Crawls a registry whose one pair is incompatible, from 13:00:00 on 7 January 2027.
fn expect_right_report(odd_lists: [FakeResponse], options: Str = "") -> CommandResult {
  var run = CommandResult {}
  Peers.per_second = 1000
  Peers.odd_replies[list_path] = odd_lists
  with_registry([("orders", [order(long), order(int)])], () => {
    move_clock(one_o_clock() - Clock.now())
    run = run_crawl(options)
  })

  expect run.exit_code == 1
  expect run.stdout.lines() == [
    "orders v1 -> v2: INCOMPATIBLE backward",
    "  backward: Order.id: written as long, but read as int",
    "1 subject, 1 pair: 0 compatible, 1 incompatible, 0 undecided.",
  ]
  run
}

fn one_o_clock() -> Moment {
  time.parse("2027-01-07T13:00:00Z") else panic("this is a valid time")
}

// Whether the request after this one for the list of versions waited that long, and little longer.
fn pauses_after_list(list: Int, duration: Duration) -> Bool {
  is_followed_by_pause(requests_for(list_path)[list], duration)
}

fn list_asking_to_wait(status: Int, value: Str) -> FakeResponse {
  asking_to_wait(FakeResponse { status, body: "[1, 2]" }, value)
}

test "of several numbers in one Retry-After, the largest counts" {
  (status, value) = each((429, "3, 3"), (429, "2,3"), (200, "3, 2"))
  _ = expect_right_report([list_asking_to_wait(status, value)])
  expect pauses_after_list(0, 3s)
}

test "a date in UTC or ISO form is waited for" {
  value = each("Thu, 07 Jan 2027 13:00:04 UTC", "2027-01-07T13:00:04Z", "2027-01-07T08:00:04-05:00")
  var reply = list_asking_to_wait(429, value)
  reply.headers.push(("date", "Thu, 07 Jan 2027 13:00:00 GMT"))
  _ = expect_right_report([reply])
  expect 4s <= Peers.arrivals[requests_for(list_path)[0] + 1].at - one_o_clock() < 4.1s
}

test "a Retry-After that can't be read is quoted, and pauses for five minutes or a longer period" {
  value = each("soon", "")
  (options, duration) = each(("", 5m), ("--per 10m", 10m))
  run = expect_right_report([list_asking_to_wait(each(429, 200), value)], options)
  expect pauses_after_list(0, duration)
  expect run.stderr.lines().filter(line => line.contains("Retry-After"))
    == ["the registry's Retry-After \"{value}\" can't be read, so pausing for {duration}"]
}

test "a 429 that asks for no wait still gets a second" {
  _ = expect_right_report([list_asking_to_wait(429, "0")])
  expect pauses_after_list(0, 1s)
}

// ## Empty lists of versions

const no_versions = FakeResponse { body: "[]" }

test "an empty list of versions is asked for again, a second later" {
  _ = expect_right_report([no_versions, no_versions, FakeResponse { body: "[1, 2]" }])
  expect pauses_after_list(0, 1s) and pauses_after_list(1, 1s)
}

test "an empty list doesn't shorten a pause, and a retry doesn't count as an empty list" {
  empty = asking_to_wait(no_versions, "3")
  _ = expect_right_report([
    empty,
    list_asking_to_wait(429, "2"),
    FakeResponse { status: 500 },
    empty,
  ])
  expect pauses_after_list(0, 3s) and pauses_after_list(3, 3s)
}

fn crawl_orders_and_users(lists_of_orders: [FakeResponse]) -> CommandResult {
  var run = CommandResult {}
  Peers.per_second = 1000
  Peers.odd_replies[list_path] = lists_of_orders
  with_registry([("orders", [order(long), order(int)]), ("users", two_ints)], () => {
    run = run_crawl()
  })

  expect requests_for(list_path).size == lists_of_orders.size
  run
}

test "after three empty lists a subject is named as not checked, and the crawl goes on" {
  run = crawl_orders_and_users([no_versions, no_versions, no_versions])
  expect run.exit_code == 3 and pauses_after_list(2, 0s)
  expect run.stdout.lines() == [
    "NOT CHECKED: subject orders: the registry lists no versions",
    "users v1 -> v2: compatible",
    "1 subject, 1 pair: 1 compatible, 0 incompatible, 0 undecided. The check is INCOMPLETE.",
  ]
}

test "a subject that's deleted after an empty list is left out" {
  expect crawl_orders_and_users([no_versions, subject_gone]) == CommandResult {
    ..only_users(),
    stderr: "the registry lists no versions of orders, so trying again in 1s\n",
  }
}
