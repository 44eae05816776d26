// schema-crawl --limit N [--per DURATION] [--state DIR] [--last N]
//
// Reports which adjacent versions in a schema registry are incompatible.
import cli
import client
import io
import rate_limit { WindowLimit }
import settings
import system
import web
import ./checked_file
import ./crawl
import ./history { PairCount }
import ./pacing { Turns }
import ./registry { Registry }
import ./report { ExitCode }
import ./requests { Sender }
import ./state { State }

// Nothing reaches the registry except in its turn.
claim never uses network except [requests.Sender.send_in_turn]

// Nothing is written but by a whole, checked save.
claim never uses files except [files.read, state.take_folder, checked_file.CheckedFile.save]

// Only the command line can leave a run without a folder.
claim never uses state.without_folder except [configured_state]

// The turns and the count of replies both get the limit that the command line gives.
claim before pacing.even_turns(limit) { is_given(limit) }
claim before pacing.Replies.new(limit) { is_given(limit) }

spec fn is_given(limit: WindowLimit) -> Bool {
  any cli.read<Options>(_, _, _, _, _) returned options {
    limit.n == options.limit and limit.per == options.per
  }
}

// Checks every adjacent pair of versions in the schema registry at REGISTRY_URL.
// REGISTRY_KEY is sent as a bearer token, or as the password of REGISTRY_USER if that's set.
data Options {
  limit: RequestCount,  // the most requests that the registry allows in each period
  per: Period = 1s,  // the length of that period, such as 1s or 1m
  state: cli.File?,  // a folder in which runs keep what they learn, so that a crawl can be resumed
  last_pairs: PairCount?,  // check only each subject's N newest pairs
}

Options is cli.Cli { state as "--state DIR", last_pairs as "--last N" }

// These are the ranges that a WindowLimit can hold.
type RequestCount = Int where 1 <= it <= 0x7fff_ffff
type Period = Duration where 0s < it <= 31_622_400s, "must be above 0s, and at most 366 days"

data Unusable { folder: cli.File, refusal: state.Refusal }

Unusable is Shown {
  fn text(self) -> LogLine {
    "can't use the folder {@folder}: {system.unquoted_line(@refusal.cause())}"
  }
}

fn configured_registry(limit: WindowLimit, folder: cli.File?) -> Registry {
  claim if succeeds { result.state.has_folder() == (folder is not none) }

  // **The first turn waits for earlier runs.**
  claim if succeeds {
    any State.first_wait(held, period) returned wait {
      held.has_folder() == (folder is not none) and period == limit.per and Turns.pause(wait) called
    }
  }

  url = settings.url("REGISTRY_URL") else fail settings.invalid("REGISTRY_URL", "isn't set")
  (site, key) = (web.site(url), configured_key(url))
  held = configured_state(folder, site)
  Turns.pause(held.first_wait(limit.per))
  Registry.new(Sender.new(site, key, limit), held)
}

fn configured_state(option: cli.File?, site: web.Site) -> State {
  folder = option else return state.without_folder()
  state.open(folder.path(), site) catch refusal { fail Unusable { folder, refusal } }
}

fn configured_key(url: Url) -> web.Auth? {
  user = settings.text("REGISTRY_USER")
  if user is none and not settings.has("REGISTRY_KEY") { return none }
  check_is_safe_for_key(url)
  name = user else return web.bearer_from_env("REGISTRY_KEY", url)
  web.basic_from_env(name, "REGISTRY_KEY", url)
}

// The library would refuse it too, but with advice for a programmer.
fn check_is_safe_for_key(url: Url) {
  _ = web.origin_for_secrets(url) catch _ {
    fail settings.invalid(
      "REGISTRY_KEY",
      "can't be sent over plain http to another machine, so REGISTRY_URL has to begin with https://",
    )
  }
}

fn main() -> u8 {
  // **The exit code is the report's,** or 3 if the report was lost.
  claim every crawl.run returned outcome { result == outcome.code }
  claim if crawl.run failed _ { result == 3 }
  claim crawl.run called or cli.read<Options> failed _ or configured_registry failed _

  // **The crawl gets the `--last` that the command line gives.**
  claim before crawl.run(_, last_pairs) {
    any cli.read<Options>(_, _, _, _, _) returned given { last_pairs == given.last_pairs }
  }

  // **A run that's refused its folder sends nothing,** and exits with 2.
  claim if state.open failed _ { result == 2 and crawl.run never called }

  // A second count would start from nothing.
  claim pacing.even_turns.calls.size <= 1 and pacing.Replies.new.calls.size <= 1

  options = cli.read<Options>("schema-crawl") catch e { return cli.report(e) }
  limit = WindowLimit { n: options.limit, per: options.per }
  with Turns = pacing.even_turns(limit), Http = client.new_pool(quiet: true) {
    var source = configured_registry(limit, options.state) catch e {
      return io.report(ExitCode.bad_setting.code, "schema-crawl: {e}")
    }

    code = (crawl.run(edit source, options.last_pairs).code) catch e {
      io.report(ExitCode.incomplete.code, "schema-crawl: the report was lost: {e}")
    }

    source.state.close()
    code
  }
}
