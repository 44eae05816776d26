// Which versions a run takes from the folder, and which it fetches again.
import json
import server/scenarios {
  FakeResponse, Peers, main_host, peer_address, run_command, set_disk_fault, write_file,
}
import ../schemas { int, long, plus }
import ./fake_registry {
  FakeRegistry, Version, bare, has_arrived, numbered, order, pairs_in, run_crawl, run_fetching,
  version_gone,
}
import ./saved_runs {
  all_files, all_versions, expect_refusal, kill, newest_versions, recreate_orders, resumes_after,
  saving, start_until, usual_options, usual_report, usual_result, versions_files,
  with_usual_registry,
}

with scenarios, Peers = FakeRegistry {}

test "later runs fetch only each subject's newest version, and the folder doesn't grow" {
  with_usual_registry(() => {
    expect run_fetching(all_versions, saving) == usual_result
    size = all_files().values().sum(contents => contents.size)
    for _ in 0..2 { expect run_fetching(newest_versions, saving) == usual_result }
    expect all_files().values().sum(contents => contents.size) == size
  })
}

test "only what's listed now is reported, and a new version is fetched" {
  with_usual_registry(() => {
    expect run_crawl(saving) == usual_result
    Peers.subjects["orders"] = Map.of_pairs([(1, order(long)), (3, order(int)), (4, order(int))])
    expect pairs_in(run_fetching(["orders/3", "orders/4", "users/2"], saving)) == [
      "orders v1 -> v3: INCOMPATIBLE backward",
      "orders v3 -> v4: compatible",
      "users v1 -> v2: compatible",
    ]
  })
}

test "if the newest saved version is no longer listed, the one before it is fetched again" {
  with_usual_registry(() => {
    expect run_crawl(saving) == usual_result
    Peers.subjects["orders"] = numbered([order(long), order(long)])
    Peers.subjects["users"] = numbered([order(long)])
    expect pairs_in(run_fetching(["orders/2"], saving)) == ["orders v1 -> v2: compatible"]

    // The one that wasn't listed has been dropped.
    Peers.subjects["orders"][3] = order(int)
    expect run_fetching(["orders/2", "orders/3"], saving).exit_code == 1
  })
}

const recreated_pairs: List<Text> = [
  "orders v1 -> v2: INCOMPATIBLE forward",
  "orders v2 -> v3: compatible",
  "users v1 -> v2: compatible",
]

test "a subject that's created again is fetched again" {
  with_usual_registry(() => {
    expect run_crawl(saving) == usual_result
    recreate_orders()
    run = run_fetching(["orders/1", "orders/2", "orders/3", "users/2"], saving)
    expect pairs_in(run) == recreated_pairs
    expect run_fetching(newest_versions, saving) == run
  })
}

test "a replaced version that couldn't be fetched doesn't come back from the folder" {
  with_usual_registry(() => {
    expect run_crawl(saving) == usual_result
    recreate_orders()
    Peers.odd_replies["subjects/orders/versions/1"] = [FakeResponse { status: each(400, 403) }]
    expect run_crawl(saving).exit_code == 3
    expect pairs_in(run_crawl(saving)) == recreated_pairs
  })
}

test "a change in just the newest version's type or references has the others fetched" {
  before = order(int).referring_to([("lone", 1)], `"A"`)
  after = each(
    Version { ..before, schema_type: `"JSON"` },
    Version { ..before, references: "[]" },
    before.referring_to([("lone", 1)], `"B"`),
    before.referring_to([("lone", 1)], "7"),
  )
  with_usual_registry(() => {
    Peers.subjects["lone"] = numbered([bare(int)])
    Peers.subjects["orders"][3] = before
    expect run_crawl(saving).exit_code == 1
    expect run_fetching(["lone/1"] + newest_versions, saving).exit_code == 1

    Peers.subjects["orders"][3] = after
    is_followed = after.schema_type is none and after.references != "[]"
    others: List<Text> = ["orders/1", "orders/2", "orders/3", "users/2"]
    _ = run_fetching(if is_followed { ["lone/1"] + others } else { others }, saving)
  })
}

test "a member that isn't needed means the same whether it's null, left out or its default" {
  var body = json.object().int("version", 3).text("schema", order(int).schema).finish()
  for (name, default) in [("schemaType", `"AVRO"`), ("references", "[]"), ("id", "7")] {
    value = each("", "null", default)
    if not value.is_empty() { body = plus(body, name, value) }
  }

  with_usual_registry(() => {
    expect run_crawl(saving) == usual_result
    Peers.odd_replies["subjects/orders/versions/3"] = [FakeResponse { body }]
    expect run_fetching(newest_versions, saving) == usual_result
  })
}

test "if the newest saved version is gone or can't be fetched, the others are fetched" {
  (reply, line) = each(
    (version_gone, "users v1 -> v2: compatible"),
    (FakeResponse { status: 400 }, "orders v2 -> v3: UNDECIDED"),
    (order(long).reply(2), "orders v2 -> v3: UNDECIDED"),
  )
  with_usual_registry(() => {
    expect run_crawl(saving) == usual_result
    Peers.odd_replies["subjects/orders/versions/3"] = [reply]
    expect pairs_in(run_fetching(["orders/1", "orders/2", "orders/3", "users/2"], saving))[1]
      == line
    expect run_fetching(["orders/2", "orders/3", "users/2"], saving) == usual_result
  })
}

test "a crawl that's killed or refused is resumed" {
  path = "subjects/users/versions/1"
  is_killed = each(true, false)
  Peers.odd_replies[path] = [FakeResponse { status: 403, delay_ms: 30_000 }]
  with_usual_registry(() => {
    first = start_until(path)
    if is_killed { kill(first) } else { expect first.wait_for_exit(1m) == 3 }
    expect run_fetching(["orders/3", "users/1", "users/2"], saving) == usual_result
  })
}

test "a crawl that's stopped keeps the versions of the subject in hand" {
  with_usual_registry(() => {
    Peers.odd_replies["subjects/orders/versions/3"] = [FakeResponse { status: 403 }]
    expect run_crawl(saving).exit_code == 3
    expect run_fetching(["orders/2", "orders/3", "users/1", "users/2"], saving) == usual_result

    Peers.odd_replies["subjects/orders/versions/3"] = [FakeResponse { status: 403 }]
    expect run_crawl(saving).exit_code == 3
    expect run_fetching(newest_versions, saving) == usual_result
  })
}

test "a failed fetch isn't saved" {
  Peers.odd_replies["subjects/orders/versions/1"] = [FakeResponse { status: 400 }]
  with_usual_registry(() => {
    run = run_crawl(saving)
    expect run.exit_code == 3 and pairs_in(run)[0] == "orders v1 -> v2: UNDECIDED"
    expect run_fetching(["orders/1", "orders/3", "users/2"], saving) == usual_result
  })
}

test "a version that isn't valid Avro is saved" {
  odd = each(
    Version { schema: "\u{0}\{" },
    Version { schema: "message A", schema_type: `"PROTOBUF"` },
  )
  with_usual_registry(() => {
    Peers.subjects["orders"][1] = odd
    run = run_fetching(all_versions, saving)
    expect run.exit_code == 3 and run_fetching(newest_versions, saving) == run
  })
}

test "a saved version's references are fetched in each run, and its verdict is new" {
  user = bare(`"Order"`).referring_to([("lone", 1)], `"Order"`)
  with_usual_registry(() => {
    Peers.subjects["users"][1] = user
    for (id, verdict) in [(long, "compatible"), (int, "INCOMPATIBLE forward")] {
      Peers.subjects["lone"] = numbered([order(id)])
      run = run_fetching(
        ["lone/1"] + if id == long { all_versions } else { newest_versions },
        saving,
      )
      expect pairs_in(run)[2] == "users v1 -> v2: {verdict}"
    }
  })
}

test "subjects with odd names each keep their own versions" {
  names: [Text] = ["Orders", "a/b", ".hidden", "é".repeat(300)]
  with_usual_registry(() => {
    main_host().edit_disk(disk => disk.ignores_case = true)
    for name in names {
      Peers.subjects[name] = numbered([order(int), order(long), order(int)])
    }

    run = run_crawl(saving)
    expect run.exit_code == 1
    expect run_fetching(names.map(name => "{name}/3") + newest_versions, saving) == run
  })
}

test "damaged versions are fetched again, as are another subject's" {
  with_usual_registry(() => {
    expect run_crawl(saving) == usual_result
    [first, second] = versions_files() else panic("each subject has a file")
    files = all_files()
    is_swapped = each(true, false)
    write_file(first, if is_swapped { files[second] } else { files[first].replace("long", "null") })
    write_file(second, if is_swapped { files[first] } else { [] })
    run = run_fetching(all_versions, saving)
    expect run.exit_code == 1 and run.stdout == usual_report
    expect run.stderr.count("is damaged or unreadable, so fetching its versions again\n") == 2
    expect run_fetching(newest_versions, saving) == usual_result
  })
}

test "if the record is removed, the versions are kept for their own registry only" {
  with_usual_registry(() => {
    expect run_crawl(saving) == usual_result
    scenarios.remove_file("saved/schema-crawl.state")
    expect resumes_after(1s, "")
    expect run_fetching(newest_versions, saving) == usual_result

    scenarios.remove_file("saved/schema-crawl.state")
    Peers.subjects["users"][1] = order(int)
    run = run_command("REGISTRY_URL={peer_address("other")} {usual_options}")
    expect pairs_in(run)[2] == "users v1 -> v2: INCOMPATIBLE forward"
  })
}

test "a folder with versions that can't be opened is refused" {
  with_usual_registry(() => {
    expect run_crawl(saving) == usual_result
    name = versions_files()[1]
    main_host().edit_disk(disk => disk.denied.push(name))
    expect_refusal(usual_options, "can't use the folder saved: {name}: access is denied")
  })
}

test "a full disk stops the crawl, which can then be resumed" {
  Peers.odd_replies["subjects/orders/versions"] = [
    FakeResponse { body: "[1, 2, 3]", delay_ms: 5000 },
  ]
  with_usual_registry(() => {
    first = start_until("subjects/orders/versions")
    set_disk_fault(:full)
    expect first.wait_for_exit(1m) == 3 and not has_arrived("subjects/users/versions")
    [gap, summary] = first.stdout().lines() else panic("no subject was finished")
    expect gap.starts_with("NOT CHECKED: the rest of the registry: saving failed: saved/")
    expect gap.ends_with(": the disk is full") and summary.ends_with("INCOMPLETE.")

    set_disk_fault(:ok)
    expect run_fetching(all_versions, saving) == usual_result
  })
}
