// Reads how long a reply asks the crawler to wait. Doing the waiting is pacing.stet's job.
import json
import system
import time
import web
import zone

const unreadable_pause = 5m

// Returns none unless it's a response with a Retry-After. `period` is the limit's.
pub fn read_from(sent: web.SendResult, period: Duration) -> Duration? {
  :response(response) = sent else return none
  requested_pause(response.headers, Clock.now(), period)
}

pub fn log_unreadable(sent: web.SendResult, duration: Duration) {
  :response(response) = sent else return
  for value in unreadable_retry_afters(response.headers, Clock.now()) {
    quoted = system.unquoted_line(json.encode(value.utf8_lossy()))
    Log.line("the registry's Retry-After {quoted} can't be read, so pausing for {duration}")
  }
}

// Returns the longest wait that a response's Retry-After headers ask for.
fn requested_pause(headers: web.Headers, now: Moment, period: Duration) -> Duration? {
  // **Any Retry-After gives a pause,** whatever bytes it holds.
  claim (result is not none)
    == headers.raw().any(((name, _)) => name.equals_no_case_ascii("retry-after"))

  // **The pause is as long as each header asks,** or five minutes and a period if it can't be read.
  claim every (name, value) in headers.raw() {
    if name.equals_no_case_ascii("retry-after") {
      result is some(pause) and match read_pause(value, headers, now) {
        some(asked) => pause >= asked
        none => pause >= 5m and pause >= period
      }
    }
  }

  retry_afters(headers)
    .map(value => read_pause(value, headers, now) else max(unreadable_pause, period))
    .max()
}

fn unreadable_retry_afters(headers: web.Headers, now: Moment) -> List<[u8]> {
  retry_afters(headers).filter(value => read_pause(value, headers, now) is none)
}

// `Headers.all` would leave out a value that isn't UTF-8.
fn retry_afters(headers: web.Headers) -> List<[u8]> {
  headers.raw()
    .filter(((name, _)) => name.equals_no_case_ascii("retry-after"))
    .map(((_, value)) => value)
}

// A date is measured by both our clock and the registry's, so a wrong clock can't cut the pause
// short.
fn read_pause(value: [u8], headers: web.Headers, now: Moment) -> Duration? {
  // **A value in HTTP's own forms gets all that it asks for,** by our clock and by the registry's.
  claim if time.parse_retry_after(value, now, forever) is some(asked) {
    result is some(pause) and pause >= asked
  }

  claim if headers.get("date") is some(date) and time.parse_http(date, now) is some(theirs) {
    if time.parse_retry_after(value, theirs, forever) is some(asked) {
      result is some(pause) and pause >= asked
    }
  }

  // **One that asks for some seconds gets at least that many,** up to some 30 years.
  claim if value.parse_digits(10) is some(seconds) and seconds <= 1_000_000_000 {
    result is some(pause) and pause.micros() >= seconds * 1_000_000
  }

  registry_now = if headers.get("date") is some(date) { read_date(date, now) } else { none }
  [now, registry_now else now].filter_map(clock => wait_from(clock, value)).max()
}

// No wait is longer than `forever`, some 30 years, since the limiter refuses one of centuries.
fn wait_from(clock: Moment, value: [u8]) -> Duration? {
  time.parse_retry_after(value, clock, forever)
    else read_date(value, clock).map(end => min(max(end - clock, 0s), forever))
    else longest_number(value)
}

// Reads an HTTP date, even with UTC for GMT, or an ISO 8601 date and time that has an offset.
fn read_date(value: [u8], now: Moment) -> Moment? {
  time.parse_http(value, now)
    else time.parse_http(value.upper_ascii().replace("UTC", "GMT"), now)
    else zone.parse_iso8601(try value.utf8())?.moment()
}

// A proxy may join several headers with commas.
fn longest_number(value: [u8]) -> Duration? {
  var longest = 0s
  for number in value.split(',') {
    longest = max(longest, try time.parse_retry_after(number.trim(), none, forever))
  }

  longest
}
