// Runs that share a folder keep to the pauses and the limit as if they were one.
import server/scenarios {
  CommandResult, FakeResponse, Peers, move_clock, power_loss, run_command, set_disk_fault,
  start_command, wait,
}
import ../schemas { long }
import ./fake_registry { FakeRegistry, asking_to_wait, order, run_crawl, too_many_requests }
import ./saved_runs {
  expect_refusal, is_within_limit, kill, resumes_after, saving, start_until, usual_options,
  usual_result, with_usual_registry,
}

with scenarios, Peers = FakeRegistry {}

const last_path = "subjects/users/versions/2"

fn last_reply_with_pause(value: Str) -> FakeResponse { asking_to_wait(order(long).reply(2), value) }

fn waiting_for(wait: Duration) -> Text {
  "an earlier run's pause isn't over, so waiting for {wait}\n"
}

test "a run waits out the pause that an earlier one was killed in" {
  (reply, options, pause) = each(
    (asking_to_wait(too_many_requests, "5"), "", 5s),
    (asking_to_wait(too_many_requests, "soon"), "", 5m),
    (too_many_requests, "--per 20s", 20s),
    (FakeResponse { status: 500, headers: [("retry-after", "30")] }, "", 30s),
  )
  Peers.odd_replies["subjects/users/versions"] = [reply]
  with_usual_registry(() => {
    first = start_until("subjects/users/versions", "{usual_options} {options}")
    wait(1.5s)
    if each(true, false) { kill(first) } else { power_loss() }
    expect resumes_after(pause, waiting_for(pause - 1s))
  })
}

test "a pause that comes with a run's last reply holds the next run" {
  (reply, exit_code) = each(
    (last_reply_with_pause("5"), 1),
    (FakeResponse { status: 403, headers: [("retry-after", "5")] }, 3),
  )
  Peers.odd_replies[last_path] = [reply]
  with_usual_registry(() => {
    expect run_crawl(saving).exit_code == exit_code
    expect resumes_after(5s, waiting_for(5s))
  })
}

test "a pause outlasts a run that's killed while it waits for it" {
  Peers.odd_replies[last_path] = [last_reply_with_pause("60")]
  with_usual_registry(() => {
    expect run_crawl(saving) == usual_result
    second = start_command(usual_options)
    wait(20.5s)
    kill(second)
    expect resumes_after(1m, waiting_for(40s))
  })
}

test "a pause that's over costs nothing, and nor do requests of a period ago" {
  if each(true, false) { Peers.odd_replies[last_path] = [last_reply_with_pause("90")] }
  with_usual_registry(() => {
    expect run_crawl(saving) == usual_result
    wait(90s)
    expect resumes_after(90s, "", "{usual_options} --per 1m")
  })
}

test "a clock that's set back doesn't lengthen a pause" {
  Peers.odd_replies[last_path] = [last_reply_with_pause("5")]
  with_usual_registry(() => {
    expect run_crawl(saving) == usual_result
    move_clock(-24h)
    expect run_crawl(saving) == CommandResult { ..usual_result, stderr: waiting_for(5s) }
  })
}

test "two runs in a row keep to one limit" {
  options = "--limit 2 --per 500ms --state saved"
  with_usual_registry(() => {
    expect run_command(options) == usual_result
    expect resumes_after(500ms, "", options)
    expect is_within_limit(2, 500ms)
  })
}

test "a slow save before a request doesn't bring the next one closer to it" {
  with_usual_registry(() => {
    set_disk_fault(:slow(150ms))
    expect run_command("--limit 600 --per 1m --state saved") == usual_result
    expect is_within_limit(1, 90ms)
  })
}

test "earlier requests count toward this run's own limit, even those of a killed run" {
  Peers.odd_replies[last_path] = [FakeResponse { delay_ms: 30_000 }]
  with_usual_registry(() => {
    first = start_until(last_path)
    kill(first)
    started = Clock.now()
    requests = Peers.arrivals.size
    expect run_command("--limit 3 --per 1m --state saved") == usual_result
    expect 1m <= Peers.arrivals[requests].at - started < 1m + 100ms
  })
}

test "a run that can't save a pause stops, and keeps the folder until the pause is over" {
  reply = each(asking_to_wait(too_many_requests, "60"), last_reply_with_pause("60"))
  Peers.odd_replies[last_path] = [FakeResponse { ..reply, delay_ms: 5000 }]
  with_usual_registry(() => {
    first = start_until(last_path)
    set_disk_fault(:full)
    wait(10s)
    set_disk_fault(:ok)
    expect first.stdout().contains("\nNOT CHECKED: the rest of the registry: saving failed: saved/")
    expect first.stderr().ends_with("the disk is full, so waiting out the pause of 60s\n")
    expect_refusal(usual_options, "can't use the folder saved: another run is using it")
    expect first.wait_for_exit(1m) == 3

    requests = Peers.arrivals.size
    expect run_crawl(saving) == usual_result
    expect Peers.arrivals[requests - 1].path == last_path
    expect Peers.arrivals[requests].at - Peers.arrivals[requests - 1].at >= 65s
  })
}
