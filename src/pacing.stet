// Decides when the next request may go. Requests go one at a time, so none is on its way when the
// registry asks for a pause.
import rate_limit { Limiter, Window, WindowLimit, micros_of }
import time
import web
import zone

const unreadable_pause = 5m

pub locked port Turns = Limiter

// Turns are evenly spaced, since some registries refuse a burst even if it's within their limit.
pub fn even_turns(limit: WindowLimit) -> Limiter {
  require limit.n >= 1

  // **Turns come one at a time, and `limit.n` of their gaps take at least the whole period.**
  claim last Limiter.new(spacing, _) returned limiter
    and identical(limiter, result)
    and spacing.n == 1
    and spacing.per.micros() * limit.n >= limit.per.micros()

  Limiter.new(WindowLimit { n: 1, per: even_gap(limit) }, margin: 0s)
}

fn even_gap(limit: WindowLimit) -> Duration { limit.per.micros().ceil_div(limit.n) * 1us }

// A request may leave long after its turn, so the gap before the next is counted from then.
pub fn keep_gap_after(departure: MonotonicTime, limit: WindowLimit) {
  Turns.pause(max(departure + even_gap(limit) - Clock.monotonic(), 0s))
}

// The registry counts a request when it arrives, which may be long after its turn, but is never
// after its reply. So counting replies keeps to the limit whatever the network delays.
pub type Replies {
  pub readonly limit: WindowLimit,
  window: Window,
  times: ProofOnly<List<MonotonicTime>> = proof_only([]),  // when each request ended
}
  // The window counts at least the requests that ended in the last period.
  claim @window.is_well_formed(@limit)
  claim @window.is_new() or @times.any(ended => micros_of(ended) == @window.last_seen_micros())
  claim every moment: MonotonicTime {
    if micros_of(moment) >= @window.last_seen_micros() {
      recent(@times, @limit, moment) <= @window.used_at(@limit, micros_of(moment))
    }
  }

// How many of these are less than one period old.
spec fn recent(times: [MonotonicTime], limit: WindowLimit, moment: MonotonicTime) -> Int {
  times.count(ended => micros_of(moment) - micros_of(ended) < limit.per.micros())
}

// A monotonic clock never goes back, and stays within 9,000 years of its start.
spec fn is_clock_sound(times: [MonotonicTime], now: MonotonicTime) -> Bool {
  times.all(ended => ended <= now) and micros_of(now).abs() <= 1 << 58
}

pub fn Replies.new(limit: WindowLimit) -> Replies {
  claim result.limit == limit

  Replies { limit, window: Window.new() }
}

// Call this when a request has ended, however it ended. It holds the next turn until there's room.
pub fn Replies.count(edit self) {
  claim @limit == old @limit
  claim any Clock.monotonic() returned now { @times == old @times + [now] }

  // **Once its pause is over, fewer than `limit.n` requests have ended in the last period.**
  claim if @times.last() is some(now) and is_clock_sound(@times, now) {
    every moment: MonotonicTime {
      waited = micros_of(moment) - micros_of(now)
      if waited >= 0 and every Turns.pause(duration) returned _ { waited >= duration.micros() } {
        recent(@times, @limit, moment) < @limit.n
      }
    }
  }

  now = Clock.monotonic()
  spec before = @window
  :allowed = @window.try_take(@limit, now) else panic("a turn is only given when there's room")
  @times = proof_only(@times + [now])

  // The window counts this request for a whole period, and has room again at its refill.
  proof rate_limit.take_keeps_well_formed(before, @window, @limit, now, 1)
  prove every moment: MonotonicTime {
    @window.has_counted_take(before, @limit, micros_of(now), 1, micros_of(moment))
  } by {
    rate_limit.take_counts_once(before, @window, @limit, now, 1, micros_of(moment))
  }

  prove every moment: MonotonicTime {
    if micros_of(now) == @window.last_seen_micros()
        and micros_of(moment) >= micros_of(now) + @window.micros_until_refill(@limit, now) {
      @window.available_at(@limit, micros_of(moment)) > 0
    }
  } by {
    rate_limit.refill_time_is_earliest(@window, @limit, now, micros_of(moment))
  }

  if @window.remaining(@limit, now) == 0 { Turns.pause(@window.time_until_refill(@limit, now)) }
}

// Returns the longest wait that a response's Retry-After headers ask for. `period` is the limit's.
pub fn requested_pause(headers: web.Headers, now: Moment, period: Duration) -> Duration? {
  // **Any Retry-After gives a pause,** whatever bytes it holds.
  claim (result is not none)
    == headers.raw().any(((name, _)) => name.equals_no_case_ascii("retry-after"))

  // **The pause is as long as each header asks,** or five minutes and a period if it can't be read.
  claim every (name, value) in headers.raw() {
    if name.equals_no_case_ascii("retry-after") {
      result is some(pause) and match read_pause(value, headers, now) {
        some(asked) => pause >= asked
        none => pause >= 5m and pause >= period
      }
    }
  }

  retry_afters(headers)
    .map(value => read_pause(value, headers, now) else max(unreadable_pause, period))
    .max()
}

pub fn unreadable_retry_afters(headers: web.Headers, now: Moment) -> List<[u8]> {
  retry_afters(headers).filter(value => read_pause(value, headers, now) is none)
}

// `Headers.all` would leave out a value that isn't UTF-8.
fn retry_afters(headers: web.Headers) -> List<[u8]> {
  headers.raw()
    .filter(((name, _)) => name.equals_no_case_ascii("retry-after"))
    .map(((_, value)) => value)
}

// A date is measured by both our clock and the registry's, so a wrong clock can't cut the pause
// short.
fn read_pause(value: [u8], headers: web.Headers, now: Moment) -> Duration? {
  // **A value in HTTP's own forms gets all that it asks for,** by our clock and by the registry's.
  claim if time.parse_retry_after(value, now, forever) is some(asked) {
    result is some(pause) and pause >= asked
  }

  claim if headers.get("date") is some(date) and time.parse_http(date, now) is some(theirs) {
    if time.parse_retry_after(value, theirs, forever) is some(asked) {
      result is some(pause) and pause >= asked
    }
  }

  // **One that asks for some seconds gets at least that many,** up to some 30 years.
  claim if value.parse_digits(10) is some(seconds) and seconds <= 1_000_000_000 {
    result is some(pause) and pause.micros() >= seconds * 1_000_000
  }

  registry_now = if headers.get("date") is some(date) { read_date(date, now) } else { none }
  [now, registry_now else now].filter_map(clock => wait_from(clock, value)).max()
}

// No wait is longer than `forever`, some 30 years, since the limiter refuses one of centuries.
fn wait_from(clock: Moment, value: [u8]) -> Duration? {
  time.parse_retry_after(value, clock, forever)
    else read_date(value, clock).map(end => min(max(end - clock, 0s), forever))
    else longest_number(value)
}

// Reads an HTTP date, even with UTC for GMT, or an ISO 8601 date and time that has an offset.
fn read_date(value: [u8], now: Moment) -> Moment? {
  time.parse_http(value, now)
    else time.parse_http(value.upper_ascii().replace("UTC", "GMT"), now)
    else zone.parse_iso8601(try value.utf8())?.moment()
}

// A proxy may join several headers with commas.
fn longest_number(value: [u8]) -> Duration? {
  var longest = 0s
  for number in value.split(',') {
    longest = max(longest, try time.parse_retry_after(number.trim(), none, forever))
  }

  longest
}
