// Runs with a folder that are killed, lose power, meet a failing disk or start together.
import tasks
import server/scenarios { CommandResult, Peers, run_command }
import ../schemas { int, long }
import ./fake_registry { FakeRegistry, has_arrived, numbered, order, run_crawl, run_fetching }
import ./saved_runs {
  add_orders, after_full_run, all_files, is_within_limit, newest_versions, recreate_orders, saving,
  usual_report, usual_result, with_usual_registry,
}

with scenarios, Peers = FakeRegistry {}

test "after a kill, a power cut or a failing disk at any step, the next run is right" {
  set_time_limit(120s)
  options = "--limit 2 --per 500ms --state saved"
  is_recreated = each(false, true)
  with_usual_registry(() => {
    if is_recreated {
      recreate_orders()
      expect run_command(options).exit_code == 1
      Peers.subjects["orders"] = numbered([order(long), order(long), order(int)])
    }

    first = simulate(only: [:crash, :power_loss, :error], () => run_command(options))
    if first.exit_code == 1 { expect first.stdout == usual_report }
    run = run_command(options)
    expect run.exit_code == 1 and run.stdout == usual_report
    expect is_within_limit(2, 500ms)

    expect run_fetching(newest_versions, saving) == usual_result
    expect all_files().size == 3
  })
}

test "after a kill, a power cut or a failing disk in a short run, the older versions are kept" {
  set_time_limit(120s)
  after_full_run(_ => {
    add_orders([5, 6])
    _ = simulate(only: [:crash, :power_loss, :error], () => run_crawl("{saving} --last 1"))
    Peers.arrivals = []
    run = run_crawl(saving)
    expect [1, 2, 3].all(number => not has_arrived("subjects/orders/versions/{number}"))
    expect run == run_crawl()
  })
}

test "of runs that start together, each is refused or right, and all keep to one limit" {
  options = "--limit 2 --per 500ms --state saved"
  with_usual_registry(() => {
    runs = simulate(only: [], () => tasks.map_index(3, _ => run_command(options)))
    stderr = "schema-crawl: can't use the folder saved: another run is using it\n"
    expect runs.all(run => run == usual_result or run == CommandResult { exit_code: 2, stderr })
    expect runs.has(usual_result) and is_within_limit(2, 500ms)
  })
}
