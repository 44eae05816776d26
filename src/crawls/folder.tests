// Taking the `--state` folder, and refusing it.
import server/scenarios {
  FakeResponse, Peers, count_writes_containing, main_host, peer_address, run_command,
  set_disk_fault, start_command, wait_for, write_file,
}
import ./fake_registry { FakeRegistry, has_arrived, run_crawl }
import ./saved_runs {
  all_files, expect_refusal, saving, usual_options, usual_report, usual_result, with_usual_registry,
}

with scenarios, Peers = FakeRegistry {}

test "nothing is saved without --state" {
  with_usual_registry(() => {
    expect run_command("--limit 1000") == usual_result
    expect all_files().is_empty()
  })
}

test "a missing folder is created, with those above it" {
  with_usual_registry(() => {
    expect run_command("--limit 1000 --state a/b/c") == usual_result
    expect all_files().has("a/b/c/schema-crawl.state")
  })
}

test "a folder that was saved for another registry is refused" {
  url = each(peer_address("other"), "{peer_address("registry")}/eu")
  with_usual_registry(() => {
    expect run_crawl(saving) == usual_result
    expect_refusal(
      "REGISTRY_URL={url} {usual_options}",
      "can't use the folder saved: it was saved for another REGISTRY_URL",
    )
  })
}

test "another key or limit is fine, and so is a slash after the address" {
  with_usual_registry(() => {
    expect run_crawl(saving) == usual_result
    settings = "REGISTRY_KEY=other-placeholder REGISTRY_URL={peer_address("registry")}/"
    expect run_command("{settings} --limit 7 --per 2s --state saved") == usual_result
  })
}

test "a folder that another run is using is refused, and that run goes on" {
  Peers.odd_replies["subjects/users/versions"] = [FakeResponse { body: "[1, 2]", delay_ms: 30_000 }]
  with_usual_registry(() => {
    first = start_command(usual_options)
    wait_for(1m, () => has_arrived("subjects/users/versions"))
    expect_refusal(usual_options, "can't use the folder saved: another run is using it")
    expect first.wait_for_exit(1m) == 1 and first.stdout() == usual_report
  })
}

test "an ordinary file is refused as the folder" {
  with_usual_registry(() => {
    write_file("saved", "notes")
    expect_refusal(usual_options, "can't use the folder saved: saved: it isn't a folder")
  })
}

test "a folder that can't be read or written is refused" {
  with_usual_registry(() => {
    expect run_crawl(saving) == usual_result
    cause = if each(true, false) {
      set_disk_fault(:full)
      "the disk is full"
    } else {
      main_host().edit_disk(disk => disk.denied.push("saved/schema-crawl.state"))
      "access is denied"
    }

    expect_refusal(usual_options, "can't use the folder saved: saved/schema-crawl.state: {cause}")
  })
}

test "a damaged record is refused" {
  with_usual_registry(() => {
    expect run_crawl(saving) == usual_result
    write_file("saved/schema-crawl.state", each("", "garbage"))
    expect_refusal(
      usual_options,
      "can't use the folder saved: its file schema-crawl.state is damaged",
    )
  })
}

test "no secret is saved, and other files are left alone" {
  with_usual_registry(() => {
    names: [Str] = ["saved/state", "saved/lock", "saved/orders.versions", "saved/old/notes.tmp"]
    for name in names { write_file(name, "mine") }
    url = "{peer_address("registry")}?token=placeholder-token"
    for _ in 0..2 {
      expect run_command("REGISTRY_URL={url} {usual_options}") == usual_result
    }

    expect count_writes_containing("placeholder") == 0
    expect names.all(name => scenarios.read_file(name) == "mine")
  })
}
