// Decides when the next request may go. Requests go one at a time, so none is on its way when the
// registry asks for a pause.
import rate_limit { Limiter, Window, WindowLimit }
import time
import web

pub locked port Turns = Limiter

// Turns are evenly spaced, since some registries refuse a burst even if it's within their limit.
pub fn even_turns(limit: WindowLimit) -> Limiter {
  require limit.n >= 1

  Limiter.new(WindowLimit { n: 1, per: limit.per.micros().ceil_div(limit.n) * 1us }, margin: 0s)
}

// The registry counts a request when it arrives, which may be long after its turn, but is never
// after its reply. So counting replies keeps to the limit whatever the network delays.
pub type Replies { limit: WindowLimit, window: Window }

pub fn Replies.new(limit: WindowLimit) -> Replies { Replies { limit, window: Window.new() } }

// Call this when a request has ended, however it ended. It holds the next turn until there's room.
pub fn Replies.count(edit self) {
  now = Clock.monotonic()
  :allowed = @window.try_take(@limit, now) else panic("a turn is only given when there's room")
  if @window.remaining(@limit, now) == 0 { Turns.pause(@window.time_until_refill(@limit, now)) }
}

// Returns the longest wait that a response's Retry-After headers ask for. A date is measured by
// whichever clock is behind, ours or the registry's, so a wrong clock can't cut the pause short.
pub fn requested_pause(headers: web.Headers, now: Moment) -> Duration? {
  registry_now = if headers.get("date") is some(date) { time.parse_http(date, now) } else { none }
  start = min(now, registry_now else now)
  headers.all("retry-after")
    .filter_map(value => time.parse_retry_after(value, start, forever))
    .max()
}
