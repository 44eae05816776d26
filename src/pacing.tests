import tasks

type Allowance = Int where 1 <= it <= 5
type DelayMs = Int where 0 <= it <= 3000

// Each request takes its own time to reach the registry, and its reply takes its own to come back.
fn arrivals(limit: WindowLimit, delays: [(DelayMs, DelayMs)]) -> List<MonotonicTime> {
  var replies = Replies.new(limit)
  with Turns = even_turns(limit) {
    delays.map(((there, back)) => {
      rate_limit.wait_for_turn(Turns)
      _ = tasks.sleep(there * 1ms)
      arrival = Clock.monotonic()
      _ = tasks.sleep(back * 1ms)
      replies.count()
      arrival
    })
  }
}

fn is_within(limit: WindowLimit, times: [MonotonicTime]) -> Bool {
  for i in limit.n..times.size {
    if times[i] - times[i - limit.n] < limit.per { return false }
  }

  true
}

test "no delays make requests arrive faster than the limit" (
  n: Allowance,
  delays: List<(DelayMs, DelayMs)>,
) {
  limit = WindowLimit { n, per: 2s }
  expect is_within(limit, arrivals(limit, delays))
}

test "a request that's held up doesn't arrive in a bunch with the next ones" {
  limit = WindowLimit { n: 2, per: 1s }
  expect is_within(limit, arrivals(limit, [(3000, 0), (0, 0), (0, 0), (0, 0)]))
}

test "requests are evenly spaced, and use nearly all of the limit" {
  limit = WindowLimit { n: each(3, 600), per: 1m }
  times = arrivals(limit, List.filled(3 * limit.n + 1, (DelayMs(10), DelayMs(10))))
  expect is_within(limit, times)
  for i in 1..times.size { expect times[i] - times[i - 1] >= limit.per / limit.n }
  expect times[3 * limit.n] - times[0] < 190s
}
