// Sends requests to the registry, each in its turn, and tries again when that may help.
//
// `Sender.get` makes the attempts, and `classify` says what to do after each. `send_in_turn` makes
// one attempt, and tells the limiter and the run's State about it. pacing.stet says when a turn
// comes.
import backoff
import json
import rate_limit { WindowLimit }
import system
import web
import ./pacing { Replies, Turns }
import ./retry_after
import ./state { State }

// With these, a request that keeps failing is given up after about two minutes.
pub const max_attempts = 8
const first_delay = 1s
const max_delay = 5m

const time_limit = 1m  // for one request

// Without `:once`, the client would resend a GET whose connection had closed, outside any turn.
// Without `truncate_body`, it would drop the Retry-After of an error whose body broke off.
const single_get = web.Request { effect: :once, truncate_body: true, max_body: json.max_size }

pub type Answer<T> = found(T) | missing(Missing)

// What the registry may say doesn't exist, with the error code of its 404.
pub table Missing | code: Int {
  subject         | 40401
  version         | 40402
}

pub type Failure =
  | refused(Text)      // This request won't work, but others may.
  | unavailable(Text)  // Every attempt failed.
  | unreachable(Text)  // It couldn't be sent, for a reason that another attempt wouldn't change.
  | locked_out(Text)   // The key isn't accepted, and using it again could get it suspended.

pub type Sender { api: web.Client, limit: WindowLimit, replies: Replies }
  claim @limit == @replies.limit  // which main's claims tie to the command line

pub fn Sender.new(site: web.Site, take auth: web.Auth?, limit: WindowLimit) -> Sender {
  Sender { api: web.Client { site, auth, timeout: time_limit }, limit, replies: Replies.new(limit) }
}

// Being throttled doesn't use up an attempt, so this waits for as long as that lasts.
pub fn Sender.get(
  edit self,
  path: Url,
  edit state: State,
  attempts: Int = max_attempts,
) -> Answer<json.Doc> {
  // **Only the registry's own 404 means that something doesn't exist.**
  claim if succeeds and result is :missing(what) {
    last Sender.send_in_turn returned :response(response)
      and response.status == 404
      and missing_in(response) == what
  }

  // **A key that's refused isn't tried again.**
  claim before Sender.send_in_turn(_, _, _) { not was_key_refused() }
  claim if was_key_refused() { fails :locked_out(_) }

  var failures = 0, throttles = 0
  loop {
    sent = @send_in_turn(path, edit state)
    match classify(sent) {
      :answered(answer) => return answer
      :final(failure) => fail failure
      :throttled => {
        throttles += 1
        delay = backoff.delay_after(throttles, first_delay, max_delay)

        // If it doesn't say how long to wait, only a whole period is sure to be enough.
        duration = max(delay, retry_after.read_from(sent, @limit.per) else @limit.per)
        state.note_pause(duration)
        delay_retry(duration, summary(sent))
      }
      :failed(reason) => {
        failures += 1
        if failures >= attempts { fail Failure.unavailable(reason) }
        delay = backoff.delay_after(failures, first_delay, max_delay)
        delay_retry(max(delay, retry_after.read_from(sent, @limit.per) else 0s), reason)
      }
    }
  }
}

spec fn was_key_refused() -> Bool {
  any Sender.send_in_turn(_, _, _) returned sent { sent.status() is some(401 | 403) }
}

fn Sender.send_in_turn(edit self, path: Url, edit state: State) -> web.SendResult {
  // **Each request has its own turn, is counted, and has its pause passed on.**
  claim before send(_, _) { rate_limit.wait_for_turn returned _ }
  claim web.Http.send.calls.size <= 1
  claim if succeeds {
    Replies.count called and any send(_, _) returned sent { identical(result, sent) }
  } else {
    send never called
  }

  claim after retry_after.read_from(_, _) returned some(duration) { Turns.pause(duration) called }

  // It's counted when it has ended, and the pause is the one that its own reply asks for now.
  claim after send(_, _) returned _ { Replies.count called and pacing.keep_gap_after called }
  claim after send(_, _) returned :response(response) {
    any retry_after.requested_pause(headers, now, period) returned asked {
      headers == response.headers
        and period == @limit.per
        and Clock.now returned now
        and if asked is some(duration) { Turns.pause(duration) called }
    }
  }

  // **Each request and each pause is noted for later runs.**
  claim state.has_folder() == (old state).has_folder()
  claim before send(_, _) { last State.note_sending returned _ }
  claim after retry_after.read_from(_, _) returned some(duration) {
    State.note_pause(_, duration) called
  }

  state.confirm_saved()
  rate_limit.wait_for_turn(Turns) catch _ {
    panic("nothing cancels a crawl or gives it a deadline")
  }

  state.note_sending()
  started = Clock.monotonic()
  sent = send(@api, path)
  @replies.count()
  pacing.keep_gap_after(departure_of(sent, started), @limit)

  // Any response may ask for a pause, even a successful one.
  if retry_after.read_from(sent, @limit.per) is some(duration) {
    Turns.pause(duration)
    state.note_pause(duration)
    retry_after.log_unreadable(sent, duration)
  }

  sent
}

// A request leaves once its connection is open. Only a response says how long that took, so without
// one it may have left just now.
fn departure_of(sent: web.SendResult, started: MonotonicTime) -> MonotonicTime {
  :response(response) = sent else return Clock.monotonic()
  started + response.timing.connect + response.timing.handshake
}

// `Client.send` would drop the headers of a 200 whose body breaks off, and any Retry-After with
// them.
fn send(api: web.Client, path: Url) -> web.SendResult {
  // **The status and the headers are the registry's own,** whether or not it's a 2xx.
  claim web.Client.open called
  claim every web.Client.open failed sent { identical(result, sent) }
  claim every web.Client.open returned call {
    result is :response(response)
      and response.status == call.response.status
      and response.headers == call.response.headers
  }

  var call = api.open(path, single_get, time_limit) catch sent { return sent }
  status = call.response.status  // The library doesn't promise that `next` leaves it alone.
  var body = List<u8>(), piece = List<u8>()
  loop {
    has_more = call.next(edit piece) catch _ {
      return :response(web.Response { ..call.response, status })
    }

    if not has_more {
      return :response(web.Response { ..call.response, status, body })
    }

    body.extend(piece)
  }
}

// Holds the next request, and says why. It never shortens a pause that has begun.
pub fn delay_retry(duration: Duration, reason: Str) {
  Log.line("{system.unquoted_line(reason)}, so trying again in {duration}")
  Turns.pause(duration)
}

type Outcome = answered(Answer<json.Doc>) | throttled | failed(Text) | final(Failure)

fn classify(sent: web.SendResult) -> Outcome {
  reason = summary(sent)
  match (sent.status(), sent) {
    (some(401 | 403), _) => :final(:locked_out(reason))
    (some(429), _) => :throttled
    (some(503), :response(response)) if response.headers.has("retry-after") => :throttled
    (some(408 | 500..=599), _) => :failed(reason)
    (some(200), :response(response)) => {
      document = response.json() catch _ {
        return :failed("the registry's reply was cut off, or isn't JSON")
      }

      :answered(:found(document))
    }
    (some(404), :response(response)) if missing_in(response) is some(what) =>
      :answered(:missing(what))
    (_, :response(_) | :too_large(_, _) | :invalid(_)) => :final(:refused(reason))
    (_, :not_sent(cause)) if cause.is_lasting() => :final(:unreachable(reason))
    else => :failed(reason)
  }
}

// A 404 without one of these codes may come from a proxy, and says nothing about the subject.
fn missing_in(response: web.Response) -> Missing? {
  document = response.json() catch _ { return none }
  code = try document.at("error_code").as_int()
  Missing.all.first_where(what => what.code == code)
}

fn summary(sent: web.SendResult) -> Text {
  match sent {
    :response(response) => "the registry answered with status {response.status}"
    // The address and the key were checked at the start, which leaves only the subject.
    :invalid(_) => "its name can't be used in a URL, since it's empty or would lead to another path"
    else => "the request failed: {sent.describe()}"
  }
}
