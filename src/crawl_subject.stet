// Checks one subject. selection.stet chooses the versions to read, known_versions.stet gets each
// from the folder or the registry, and history.stet judges their pairs.
part of crawl

type Outcome = checked(History) | deleted | stopped(Stopped)

fn check_subject(
  edit source: Registry,
  edit findings: Report,
  subject: Str,
  last_pairs: PairCount?,
) {
  // **The report gets the pairs of this subject's own versions,** unless it has been deleted.
  claim if succeeds {
    (is_deleted(subject) and findings.entries == old findings.entries)
      or any fetch_history(_, name, wanted, _, _) returned versions {
        name == subject
          and last Registry.version_numbers(_, subject) returned listed
          and listed == wanted
          and findings.entries == old findings.entries + [Entry.checked(subject, versions.pairs)]
      }
  }

  // **A subject that the registry said was deleted is left out,** and isn't named as unchecked.
  claim if registry.was_said_deleted(subject) {
    findings.entries == old findings.entries and not fails Unreadable(_)
  }

  claim if fails Unreadable(_) or fails Stopped(_) { findings.entries == old findings.entries }
  claim if succeeds {
    every Registry.version_numbers(_, _) failed e { e is SubjectDeleted(_) }
  }

  claim if registry.is_locked_out() { fails Stopped(_) }
  claim if succeeds or fails Unreadable(_) or fails Stopped(_) {
    has_printed(old findings, findings)
  }

  // **Only its own saved versions are looked for,** among those that are listed now.
  claim before state.State.versions_file(_, name) { name == subject }
  claim before known_versions.load(_, wanted) {
    last Registry.version_numbers returned listed and listed == wanted
  }

  claim before KnownVersions.save(_, count) { count == last_pairs }

  numbers = source.version_numbers(subject) catch SubjectDeleted(_) { return }
  var known = known_versions.load(source.state.versions_file(subject), numbers)
  outcome = {
    versions = fetch_history(edit source, subject, numbers, last_pairs, edit known)
    Outcome.checked(versions)
  } catch e {
    match e {
      SubjectDeleted(_) => :deleted
      Stopped(stop) => :stopped(stop)
    }
  }

  // What was fetched is saved however that ended. The report gives only the first reason to stop.
  known.save(last_pairs) catch unsaved {
    if outcome is not :stopped(_) { fail unsaved }
    Log.line("{system.unquoted_line(unsaved.reason)}")
  }

  match outcome {
    :checked(versions) => io.write_stdout(findings.add_subject(subject, versions.pairs))
    :deleted => {}
    :stopped(stop) => fail stop
  }
}

fn fetch_history(
  edit source: Registry,
  subject: Str,
  listed: [Int],
  last_pairs: PairCount?,
  edit known: KnownVersions,
) -> History {
  proved require known.is_new()

  // **There are no more pairs than were asked for,** and no older version's layout is read.
  claim if succeeds and last_pairs is some(count) { result.pairs.size <= count }
  claim if succeeds {
    every number in listed {
      if is_too_old(number, result, last_pairs) {
        KnownVersions.layout(_, _, _, number) never called
      }
    }
  }

  // **Each listed version is in the history,** unless it's the only one, deleted or too old.
  claim if succeeds {
    every number in listed {
      result.has(number)
        or listed.all(other => other == number)
        or was_read(subject, number, none)
        or is_too_old(number, result, last_pairs)
    }
  }

  // **Each holds what the registry sent for it,** or the reason why that couldn't be read.
  claim if succeeds {
    every version in result.versions {
      listed.has(version.number) and was_read(subject, version.number, version.schema)
    }
  }

  // **Two versions with none between them make exactly one pair,** unless one is deleted or too
  // old.
  claim if succeeds {
    every older in listed {
      every newer in listed {
        if older < newer and not listed.any(number => older < number < newer) {
          result.pairs.count(pair => pair.older == older and pair.newer == newer) == 1
            or was_read(subject, older, none)
            or was_read(subject, newer, none)
            or is_too_old(older, result, last_pairs)
        }
      }
    }
  }

  // **The subject counts as deleted exactly if the registry said so,** of it or of every version.
  claim if registry.was_said_deleted(subject) { fails SubjectDeleted(_) }
  claim if succeeds and result.versions.is_empty() { KnownVersions.layout never called }
  claim if fails SubjectDeleted(_) {
    registry.was_said_deleted(subject) or are_all_deleted(subject, listed)
  }

  claim if registry.is_locked_out() { fails Stopped(_) }

  var selection = Selection.new(listed, last_pairs), versions = History.new()

  // A lone version is in no pair, so it isn't worth a request.
  if selection.wanted_pairs == 0 { return versions }

  while selection.next(versions.pairs.size) is some(number) {
    invariant not registry.is_locked_out() and not registry.was_said_deleted(subject)
    invariant known.is_recheck_true(subject)
    invariant holds_chosen(versions, subject, selection)
    invariant is_within(versions, selection)
    invariant every other in listed {
      selection.has_reached(other) or KnownVersions.layout(_, _, _, other) never called
    }

    schema = known.schema(edit source, subject, number) else continue
    versions.add_at_either_end(Version { number, schema })
  }

  // A subject goes with the last of its versions.
  if versions.latest is none { fail SubjectDeleted {} }
  known.recheck_if_due(edit source, subject)

  proof history.neighbours_pair_once(versions, listed)
  versions
}
