// Decides when the next request may go. Requests go one at a time, so none is on its way when the
// registry asks for a pause.
//
// Every request waits for a turn from the one limiter, `Turns`. Three things keep to the limit, and
// each covers what the one before it can't:
// - `even_turns` spaces the turns evenly.
// - `keep_gap_after` keeps that spacing when a request leaves long after its turn, as it does if
//   its connection is slow to open.
// - `Replies` keeps the count in each period within the limit, even if requests are held up on
//   their way.
//
// The last two work by `Turns.pause`, as do a Retry-After, the delay before a retry and the wait
// for an earlier run. A pause never shortens another, so the next turn comes when all of them are
// over.
import rate_limit { Limiter, Window, WindowLimit, micros_of }

pub locked port Turns = Limiter

// Turns are evenly spaced, since some registries refuse a burst even if it's within their limit.
pub fn even_turns(limit: WindowLimit) -> Limiter {
  require limit.n >= 1

  // **Turns come one at a time, and `limit.n` of their gaps take at least the whole period.**
  claim last Limiter.new(spacing, _) returned limiter
    and identical(limiter, result)
    and spacing.n == 1
    and spacing.per.micros() * limit.n >= limit.per.micros()

  Limiter.new(WindowLimit { n: 1, per: even_gap(limit) }, margin: 0s)
}

fn even_gap(limit: WindowLimit) -> Duration { limit.per.micros().ceil_div(limit.n) * 1us }

// A request may leave long after its turn, so the gap before the next is counted from then.
pub fn keep_gap_after(departure: MonotonicTime, limit: WindowLimit) {
  Turns.pause(max(departure + even_gap(limit) - Clock.monotonic(), 0s))
}

// The registry counts a request when it arrives, which may be long after its turn, but is never
// after its reply. So counting replies keeps to the limit whatever the network delays.
pub type Replies {
  pub readonly limit: WindowLimit,
  window: Window,
  times: ProofOnly<List<MonotonicTime>> = proof_only([]),  // when each request ended
}
  // The window counts at least the requests that ended in the last period.
  claim @window.is_well_formed(@limit)
  claim @window.is_new() or @times.any(ended => micros_of(ended) == @window.last_seen_micros())
  claim every moment: MonotonicTime {
    if micros_of(moment) >= @window.last_seen_micros() {
      recent(@times, @limit, moment) <= @window.used_at(@limit, micros_of(moment))
    }
  }

// How many of these are less than one period old.
spec fn recent(times: [MonotonicTime], limit: WindowLimit, moment: MonotonicTime) -> Int {
  times.count(ended => micros_of(moment) - micros_of(ended) < limit.per.micros())
}

// A monotonic clock never goes back, and stays within 9,000 years of its start.
spec fn is_clock_sound(times: [MonotonicTime], now: MonotonicTime) -> Bool {
  times.all(ended => ended <= now) and micros_of(now).abs() <= 1 << 58
}

pub fn Replies.new(limit: WindowLimit) -> Replies {
  claim result.limit == limit

  Replies { limit, window: Window.new() }
}

// Call this when a request has ended, however it ended. It holds the next turn until there's room.
pub fn Replies.count(edit self) {
  claim @limit == old @limit
  claim any Clock.monotonic() returned now { @times == old @times + [now] }

  // **Once its pause is over, fewer than `limit.n` requests have ended in the last period.**
  claim if @times.last() is some(now) and is_clock_sound(@times, now) {
    every moment: MonotonicTime {
      waited = micros_of(moment) - micros_of(now)
      if waited >= 0 and every Turns.pause(duration) returned _ { waited >= duration.micros() } {
        recent(@times, @limit, moment) < @limit.n
      }
    }
  }

  now = Clock.monotonic()
  spec before = @window
  :allowed = @window.try_take(@limit, now) else panic("a turn is only given when there's room")
  @times = proof_only(@times + [now])

  // The window counts this request for a whole period, and has room again at its refill.
  proof rate_limit.take_keeps_well_formed(before, @window, @limit, now, 1)
  prove every moment: MonotonicTime {
    @window.has_counted_take(before, @limit, micros_of(now), 1, micros_of(moment))
  } by {
    rate_limit.take_counts_once(before, @window, @limit, now, 1, micros_of(moment))
  }

  prove every moment: MonotonicTime {
    if micros_of(now) == @window.last_seen_micros()
        and micros_of(moment) >= micros_of(now) + @window.micros_until_refill(@limit, now) {
      @window.available_at(@limit, micros_of(moment)) > 0
    }
  } by {
    rate_limit.refill_time_is_earliest(@window, @limit, now, micros_of(moment))
  }

  if @window.remaining(@limit, now) == 0 { Turns.pause(@window.time_until_refill(@limit, now)) }
}
