import tasks

type Allowance = Int where 1 <= it <= 5
type DelayMs = Int where 0 <= it <= 3000

// Each request takes its own time to reach the registry, and its reply takes its own to come back.
fn arrivals(limit: WindowLimit, delays: [(DelayMs, DelayMs)]) -> List<MonotonicTime> {
  var replies = Replies.new(limit)
  with Turns = even_turns(limit) {
    delays.map(((there, back)) => {
      rate_limit.wait_for_turn(Turns)
      _ = tasks.sleep(there * 1ms)
      arrival = Clock.monotonic()
      _ = tasks.sleep(back * 1ms)
      replies.count()
      arrival
    })
  }
}

fn is_within(limit: WindowLimit, times: [MonotonicTime]) -> Bool {
  for i in limit.n..times.size {
    if times[i] - times[i - limit.n] < limit.per { return false }
  }

  true
}

test "no delays make requests arrive faster than the limit" (
  n: Allowance,
  delays: List<(DelayMs, DelayMs)>,
) {
  limit = WindowLimit { n, per: 2s }
  expect is_within(limit, arrivals(limit, delays))
}

test "a request that's held up doesn't arrive in a bunch with the next ones" {
  limit = WindowLimit { n: 2, per: 1s }
  expect is_within(limit, arrivals(limit, [(3000, 0), (0, 0), (0, 0), (0, 0)]))
}

test "requests are evenly spaced, and use nearly all of the limit" {
  limit = WindowLimit { n: each(3, 600), per: 1m }
  times = arrivals(limit, List.filled(3 * limit.n + 1, (DelayMs(10), DelayMs(10))))
  expect is_within(limit, times)
  for i in 1..times.size { expect times[i] - times[i - 1] >= limit.per / limit.n }
  expect times[3 * limit.n] - times[0] < 190s
}

fn pause_for(headers: [(Str, Str)]) -> Duration? {
  now = time.parse("2027-03-01T09:00:00Z") else panic("this is a valid time")
  requested_pause(web.Headers.of(headers), now, period: 1s)
}

test "Retry-After is seconds or a date, however far off" {
  expect pause_for([]) is none
  expect pause_for([("Retry-After", "30")]) == 30s
  expect pause_for([("retry-after", "172800")]) == 48h
  expect pause_for([("retry-after", "99999999999999999999999")]) is some(long) and long > 8760h
  expect pause_for([("retry-after", "5"), ("retry-after", "50")]) == 50s
  expect pause_for([("retry-after", "Mon, 01 Mar 2027 09:02:00 GMT")]) == 2m
}

fn pause_for_value(value: Str) -> Duration? { pause_for([("retry-after", value)]) }

test pause_for_value {
  "0, 0"                          => 0s
  "1.5,\t1"                       => 2s
  "mon, 01 mar 2027 09:02:00 utc" => 2m
  "Mon, 01 Mar 2027 08:00:00 UTC" => 0s
  "2027-03-01T09:02Z"             => 2m
  "2027-03-01T14:32:00,5+05:30"   => 120.5s
  "2027-03-01T08:00:00Z"          => 0s
  "soon"                          => 5m
  ""                              => 5m
  "-3"                            => 5m
  "3,"                            => 5m
  "3, soon"                       => 5m
  "3, Mon Mar  1 09:02:00 2027"   => 5m
  "Mon, 01 Mar 2027 09:02:00 EST" => 5m
  "2027-03-01T09:02:00"           => 5m
  "2027-03-02"                    => 5m
}

test "an odd value that asks for thousands of years gets the longest wait that there is" {
  value =
    each("3, 99999999999999999999999", "9999-12-31T23:59:59Z", "Fri, 31 Dec 9999 23:59:59 UTC")
  expect pause_for_value(value) == forever
}

test "a date is obeyed even if the registry's clock is an hour behind ours" {
  date = ("date", "Mon, 01 Mar 2027 08:00:00 GMT")
  expect pause_for([date, ("retry-after", "Mon, 01 Mar 2027 08:02:00 GMT")]) == 2m
}

test "a date is obeyed even if the registry's clock is an hour ahead of ours" {
  date = ("date", "Mon, 01 Mar 2027 10:00:00 GMT")
  expect pause_for([date, ("retry-after", "Mon, 01 Mar 2027 10:02:00 GMT")]) == 62m
}

test "a date with a two-digit year is obeyed even if the Date header is from 1970" {
  date = ("date", "Thu, 01 Jan 1970 00:00:00 GMT")
  expect pause_for([date, ("retry-after", "Monday, 01-Mar-27 09:02:00 GMT")]) == 2m
}
