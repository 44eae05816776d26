// These tests script the registry's bytes and timing, on a simulated network.
import client
import fake_net
import test_peers { Step, with_peers }
import zone

with fake_net, Http = client.new_pool(quiet: true)

const ten_a_second = WindowLimit { n: 10, per: 1s }
const reply_ms = 20

// The connection stays open, so the next request reuses it.
fn reply(status: Int, headers: Str = "", body: Str = "7", after_ms: Int = reply_ms) -> List<Step> {
  head = "HTTP/1.1 {status} X\r\n{headers}content-length: {body.size}\r\n\r\n"
  [test_peers.send(after_ms, head + body)]
}

fn closing_reply(status: Int, after_ms: Int) -> List<Step> {
  reply(status, "connection: close\r\n", after_ms: after_ms) + [Step { action: :close }]
}

fn wait_reply(status: Int, seconds: Int) -> List<Step> {
  reply(status, "retry-after: {seconds}\r\n")
}

// `gaps` has the time from each request's arrival to the next one's.
data Run { results: List<Text>, gaps: List<Duration> }

fn shown(answer: Answer<json.Doc>) -> Text {
  match answer {
    :found(document) => document.json()
    :missing(what) => "no {what.name}"
  }
}

// Makes `gets` calls, which have to use up the script exactly. `opening_ms` has how long each
// connection takes to open, and its last is for all later ones.
fn run(
  script: [List<Step>],
  gets: Int = 1,
  limit: WindowLimit = ten_a_second,
  opening_ms: [Int] = [],
) -> Run {
  site = web.site("http://registry:80")
  var arrivals = List<Int>()
  outcome = with_peers(
    100h,
    [test_peers.Server { port: 80, dials: opening_ms.map(ms => :delay(ms)) }],
    [],
    (event, received) => {
      if test_peers.read_http_message(edit received) is none { return [] }
      arrivals.push(event.at_ms)
      script.get(arrivals.size - 1) else panic("more requests came than the script expects")
    },
    () => with Turns = pacing.even_turns(limit) {
      var sender = Sender.new(site, none, limit), unsaved = state.without_folder()
      List.filled_by(gets, _ => shown(sender.get("/subjects", edit unsaved)) catch e { "{e}" })
    },
  )
  expect outcome.unfinished_steps.is_empty() and arrivals.size == script.size
  Run {
    results: outcome.result else panic("the calls didn't end"),
    gaps: List.filled_by(arrivals.size - 1, i => (arrivals[i + 1] - arrivals[i]) * 1ms),
  }
}

// Whether the next request came promptly after a pause that began with the reply.
fn paused_for(gap: Duration, duration: Duration) -> Bool {
  duration + reply_ms * 1ms <= gap < duration + 100ms
}

test "a throttled request waits as long as it's told, and is sent again" {
  seconds = each(30, 172_800)
  seen = run([wait_reply(each(429, 503), seconds), reply(200)])
  expect seen.results == ["7"] and paused_for(seen.gaps[0], seconds * 1s)
}

test "a pause holds the next request, whatever status it came with" {
  seen = run([wait_reply(each(200, 400, 404), 30), reply(200)], gets: 2)
  expect paused_for(seen.gaps[0], 30s)
}

test "a pause is obeyed even if the body after it breaks off" {
  head = "HTTP/1.1 {each(429, 200)} X\r\nretry-after: 30\r\ncontent-length: 99\r\n\r\nslow"
  seen = run([[test_peers.send(reply_ms, head), Step { action: :close }], reply(200)])
  expect seen.results == ["7"] and paused_for(seen.gaps[0], 30s)
}

test "a Retry-After that isn't UTF-8 is still a pause" {
  odd = concat(["HTTP/1.1 200 X\r\nretry-after: ", [0xff], "\r\ncontent-length: 1\r\n\r\n7"])
  seen = run([[Step { after_ms: reply_ms, action: :send(odd) }], reply(200)], gets: 2)
  expect paused_for(seen.gaps[0], 5m)
}

test "a 429 with no delay waits a whole period, and one that can't be read five minutes" {
  (headers, duration) = each(("", 1m), ("retry-after: soon\r\n", 5m))
  seen = run([reply(429, headers), reply(200)], limit: WindowLimit { n: 600, per: 1m })
  expect paused_for(seen.gaps[0], duration)
}

test "throttling is outlasted, with longer and longer pauses" {
  seen = run(List.filled(12, wait_reply(429, 0)) + [reply(200)])
  expect seen.results == ["7"]
  expect seen.gaps.map(gap => gap.seconds()) == [1, 2, 4, 8, 16, 32, 64, 128, 256, 300, 300, 300]
}

test "errors, lost connections, silence and garbage are tried again" {
  drop = [Step { action: :reset }]
  seen = run([reply(500), reply(503), drop, [], reply(200, body: "<html>"), reply(200)])
  expect seen.results == ["7"]
}

test "a request that keeps failing is given up after eight attempts" {
  seen = run(List.filled(8, reply(502)))
  expect seen.results == [`unavailable("the registry answered with status 502")`]
}

test "a request whose reused connection closes is only sent again in its turn" {
  limit = WindowLimit { n: 2, per: 1s }
  seen = run([reply(200), [Step { action: :close }], reply(200)], gets: 2, limit: limit)
  expect seen.results == ["7", "7"] and seen.gaps[1] >= 500ms
}

test "retries count toward the limit" {
  limit = WindowLimit { n: 1, per: 1m }
  seen = run([reply(500), wait_reply(429, 1), reply(200), reply(200)], gets: 2, limit: limit)
  expect seen.gaps.all(gap => gap >= 1m)
}

test "a refusal isn't tried again" {
  expect run([reply(401)]).results == [`locked_out("the registry answered with status 401")`]
  expect run([reply(403)]).results == [`locked_out("the registry answered with status 403")`]
  expect run([reply(302, "location: /elsewhere\r\n")]).results
    == [`refused("the registry answered with status 302")`]
}

test "only the registry's own 404 means that something doesn't exist" {
  expect run([reply(404, body: `{"error_code": 40401}`)]).results == ["no subject"]
  expect run([reply(404, body: `{"error_code": 40402}`)]).results == ["no version"]
  expect run([reply(404, body: each(`{"error_code": 404}`, "<html>"))]).results
    == [`refused("the registry answered with status 404")`]
}

// ## Even spacing

const six_hundred_a_minute = WindowLimit { n: 600, per: 1m }

// By default some writes are held up on their way, which no sender can see or make up for.
fn steady_the_network() { fake_net.Network.set_faults(fake_net.no_faults) }

test "a connection that opens slowly doesn't bring its first two requests together" {
  steady_the_network()
  script = List.filled_by(15, i => {
    if i % 3 == 2 { closing_reply(200, 0) } else { reply(200, after_ms: 0) }
  })

  for gap in run(script, 15, six_hundred_a_minute, opening_ms: [150]).gaps { expect gap >= 100ms }
}

test "slow replies don't widen the gaps, even if each has its own connection" {
  steady_the_network()
  script = List.filled(15, each(reply(200, after_ms: 50), closing_reply(200, 50)))
  for gap in run(script, 15, six_hundred_a_minute).gaps { expect gap == 100ms }
}

type DelayMs = Int where 0 <= it <= 3000
type Status = Int where it is 200 | 400 | 500
type Ending = kept_open(Status) | closed(Status) | lost

// `opening_ms` only counts if the request needs a new connection.
data Exchange { opening_ms: DelayMs, reply_ms: DelayMs, ending: Ending }
type Exchanges = List<Exchange> where it.size <= 7

fn Exchange.steps(self) -> List<Step> {
  match @ending {
    :kept_open(status) => reply(status, after_ms: @reply_ms)
    :closed(status) => closing_reply(status, @reply_ms)
    :lost => [Step { after_ms: @reply_ms, action: :reset }]
  }
}

fn Exchange.is_retried(self) -> Bool { @ending is :kept_open(500) | :closed(500) | :lost }

// The pool keeps an idle connection through any retry's wait, so only the registry closes one.
test "requests arrive evenly spaced and no later than they must, however slow each part is" (
  exchanges: Exchanges,
) with Http = client.new_pool(idle_timeout: 1h, quiet: true) {
  steady_the_network()
  spacing = 2s
  all = exchanges + [Exchange { opening_ms: 0, reply_ms: 0, ending: :closed(200) }]
  new_connections =
    List.filled_by(all.size, i => i).filter(i => i == 0 or all[i - 1].ending is not :kept_open(_))
  seen = run(
    all.map(exchange => exchange.steps()),
    all.count(exchange => not exchange.is_retried()),
    WindowLimit { n: 30, per: 30 * spacing },
    new_connections.map(i => Int(all[i].opening_ms)),
  )

  for i, gap in seen.gaps {
    expect gap >= spacing
    if all[i].is_retried() { continue }
    opening = if new_connections.has(i + 1) { all[i + 1].opening_ms * 1ms } else { 0s }
    expect gap <= max(spacing, all[i].reply_ms * 1ms) + opening
  }
}

// ## Retry-After, however it's written

type Seconds = Int where 1 <= it <= 2000
type OffsetHours = Int where -12 <= it <= 14

table DateForm | pattern: Str {
  usual        | "%a, %d %b %Y %T"
  obsolete     | "%A, %d-%b-%y %T"
}

table IsoForm | pattern: Str    | colon: Str {
  extended    | "%FT%T"         | ":"
  basic       | "%Y%m%dT%H%M%S" | ""
}

// A way to ask for some seconds.
type Wording =
  | number
  | numbers(before: List<Seconds>, after: List<Seconds>, is_spaced: Bool)
  | http_date(DateForm, is_utc: Bool)
  | iso_date(IsoForm, OffsetHours)

// `damage` is put after the value, and leaves it unreadable.
data Header { seconds: Seconds, wording: Wording, damage: List<u8>? }
type Headers = List<Header> where 1 <= it.size <= 3

// The registry's clock is far behind ours, so a date is only in the future by its Date header.
const registry_now = Moment.from_ms(600_000_000_000)

fn worded(seconds: Int, wording: Wording) -> Text {
  end = registry_now + seconds * 1s
  match wording {
    :number => "{seconds}"
    :numbers(before, after, is_spaced) => {
      all = before.map(n => "{min(n, seconds)}")
        + ["{seconds}"]
        + after.map(n => "{min(n, seconds)}")
      all.join(if is_spaced { " , " } else { "," })
    }
    :http_date(form, is_utc) => zone.format(form.pattern, end)
      + if is_utc { " UTC" } else { " GMT" }
    :iso_date(form, 0) => zone.format(form.pattern, end) + "Z"
    :iso_date(form, hours) => {
      offset = "{if hours < 0 { "-" } else { "+" }}{hours.abs().zero_pad(2)}{form.colon}00"
      zone.format(form.pattern, end + hours * 1h) + offset
    }
  }
}

fn Header.line(self) -> List<u8> {
  // A control character would spoil the whole reply, and not just this header.
  ending = @damage.map(bytes => concat(["?", bytes.filter(byte => byte >= ' ' and byte != 0x7f)]))
  concat(["Retry-After: ", worded(@seconds, @wording), ending else [], "\r\n"])
}

test "a reply is followed by the longest wait that its headers ask for, however they're written" (
  headers: Headers,
  date: Wording,
  has_long_period: Bool,
) {
  (status, gets) = each((200, 2), (404, 2), (429, 1), (500, 1), (503, 1))
  sent_at =
    worded(0, if date is :number | :numbers(_, _, _) { :http_date(:usual, false) } else { date })
  odd = concat([
    "HTTP/1.1 {status} X\r\ndate: {sent_at}\r\n",
    headers.flat_map(header => header.line()),
    "content-length: 1\r\n\r\n7",
  ])

  limit = WindowLimit { n: 6000, per: if has_long_period { 10m } else { 1m } }
  seen = run([[Step { after_ms: reply_ms, action: :send(odd) }], reply(200)], gets, limit)
  unreadable = if has_long_period { 10m } else { 5m }
  waits =
    headers.map(header => if header.damage is none { header.seconds * 1s } else { unreadable })
  expect paused_for(seen.gaps[0], waits.max() else panic("there's at least one header"))
}
