// Lists the registry's subjects and checks each one. A crawl takes hours, so each subject's part of
// the report is printed as soon as it's known.
part crawl_terms

import io
import system
import ./history { History, PairCount, Version }
import ./known_versions { KnownVersions, was_read }
import ./listing { Listing }
import ./registry { Registry, SubjectDeleted, Unreadable }
import ./report { Entry, ExitCode, Report }
import ./requests
import ./selection { Selection }
import ./state
import ./stopped { Stopped }

// `last_pairs` is the N of `--last`. With it, only that many of each subject's newest pairs are
// checked.
pub fn run(edit source: Registry, last_pairs: PairCount?) -> ExitCode {
  // **Unless the crawl is stopped, each listed subject is in the report once,** or was deleted.
  claim if succeeds {
    any Report.summary(findings, _) returned _ {
      result.code == report.code_for(findings.entries)
        and (is_accounted_for(findings.entries)
          or (check_all failed Stopped(_)
            and findings.entries.last() is some(:not_checked(:rest_of_registry, _))))
    }
  }

  // **It exits with 3 if the list has no end, or a page or a list of versions can't be read.**
  claim if succeeds and result.code != 3 { was_all_listed() }

  // **It exits with 3 if it has listed no subject,** whatever the reason.
  claim if succeeds and result.code != 3 { was_any_listed() }

  // **A subject only counts as checked once some of its versions have been seen.**
  claim before Report.add_subject(_, subject, _) {
    any Registry.version_numbers(_, asked) returned numbers {
      asked == subject and not numbers.is_empty()
    }
  }

  // **What's printed is all of the report and then its summary,** and nothing else.
  claim if succeeds {
    any Report.summary(findings, _) returned ending { io.printed() == findings.text + ending.bytes }
  }

  // **Each subject and the summary get this run's `last_pairs`.**
  claim before fetch_history(_, _, _, count, _) { count == last_pairs }
  claim before Report.summary(_, count) { count == last_pairs }

  // **Nothing is sent once the key has been refused.**
  claim before requests.Sender.get(_, _, _) { not registry.is_locked_out() }

  var findings = Report.new()
  {
    check_all(edit source, edit findings, last_pairs)
    source.state.note_end()
  } catch Stopped(e) {
    io.write_stdout(findings.add_gap(:rest_of_registry, e.reason))
  }

  prove io.printed() == findings.text
  summary = findings.summary(last_pairs)
  io.write_stdout(summary)
  prove io.printed() == findings.text + summary.bytes
  findings.exit_code()
}

fn check_all(edit source: Registry, edit findings: Report, last_pairs: PairCount?) {
  proved require findings.entries.is_empty()
  claim if succeeds { is_accounted_for(findings.entries) }
  claim if succeeds and not has_gap(findings.entries) { was_all_listed() and was_any_listed() }
  claim if succeeds or fails Stopped(_) { has_printed(old findings, findings) }
  claim never uses Report.add_subject except [check_subject]
  claim before Listing.subjects(list) {
    read_pages failed Unreadable(_)
      or any read_pages(_, filled) returned _ { identical(filled, list) }
  }

  // The whole list is read first, which leaves it the least time to shift.
  var list = Listing.new(registry.page_size)
  read_pages(edit source, edit list) catch Unreadable(e) {
    io.write_stdout(findings.add_gap(:unlisted_subjects, e.reason))
  }

  subjects = list.subjects()
  prove has_gap(findings.entries) or not subjects.is_empty()
  for at, subject in subjects {
    invariant not registry.is_locked_out()
    invariant has_printed(old findings, findings)
    invariant has_gap(findings.entries) or (was_all_listed() and not subjects.is_empty())
    invariant every done in subjects[..at] { is_reported_once(findings.entries, done) }
    invariant every entry in findings.entries {
      if subject_of(entry) is some(name) { subjects[..at].has(name) }
    }

    spec earlier = findings.entries
    check_subject(edit source, edit findings, subject, last_pairs) catch Unreadable(e) {
      io.write_stdout(findings.add_gap(:subject(subject), e.reason))
    }

    prove if has_gap(earlier) { has_gap(findings.entries) }
    prove not subjects[..at].has(subject)
    prove earlier.count(entry => subject_of(entry) == subject) == 0
    prove is_reported_once(findings.entries, subject)
    prove every done in subjects[..at] { is_reported_once(findings.entries, done) }
  }
}

fn read_pages(edit source: Registry, edit list: Listing) {
  // **The listing gets each page that was sent for its offset,** until it's complete.
  claim before Listing.add_page(listing, page) {
    last Registry.subjects_from(_, offset) returned sent
      and offset == listing.offset
      and sent == page
  }

  claim if succeeds {
    last Listing.add_page returned :complete and Registry.subjects_from never failed
  }

  claim if succeeds { list.has_names() }
  claim if registry.is_locked_out() { fails Stopped(_) }
  claim if succeeds {
    Listing.add_page.calls.size == Registry.subjects_from.calls.size
  }

  claim before Registry.subjects_from(_, _) {
    every Listing.add_page returned progress { progress is :more }
  }

  loop {
    match list.add_page(source.subjects_from(list.offset)) {
      :more => {}
      :complete => return
      :no_subjects => fail Unreadable { reason: "the registry lists no subjects" }
      :stuck => fail Unreadable { reason: "the registry's pages stopped advancing" }
    }
  }
}

type Outcome = checked(History) | deleted | stopped(Stopped)

fn check_subject(
  edit source: Registry,
  edit findings: Report,
  subject: Str,
  last_pairs: PairCount?,
) {
  // **The report gets the pairs of this subject's own versions,** unless it has been deleted.
  claim if succeeds {
    (is_deleted(subject) and findings.entries == old findings.entries)
      or any fetch_history(_, name, wanted, _, _) returned versions {
        name == subject
          and last Registry.version_numbers(_, subject) returned listed
          and listed == wanted
          and findings.entries == old findings.entries + [Entry.checked(subject, versions.pairs)]
      }
  }

  // **A subject that the registry said was deleted is left out,** and isn't named as unchecked.
  claim if registry.was_said_deleted(subject) {
    findings.entries == old findings.entries and not fails Unreadable(_)
  }

  claim if fails Unreadable(_) or fails Stopped(_) { findings.entries == old findings.entries }
  claim if succeeds {
    every Registry.version_numbers(_, _) failed e { e is SubjectDeleted(_) }
  }

  claim if registry.is_locked_out() { fails Stopped(_) }
  claim if succeeds or fails Unreadable(_) or fails Stopped(_) {
    has_printed(old findings, findings)
  }

  // **Only its own saved versions are looked for,** among those that are listed now.
  claim before state.State.versions_file(_, name) { name == subject }
  claim before known_versions.load(_, wanted) {
    last Registry.version_numbers returned listed and listed == wanted
  }

  claim before KnownVersions.save(_, count) { count == last_pairs }

  numbers = source.version_numbers(subject) catch SubjectDeleted(_) { return }
  var known = known_versions.load(source.state.versions_file(subject), numbers)
  outcome = {
    versions = fetch_history(edit source, subject, numbers, last_pairs, edit known)
    Outcome.checked(versions)
  } catch e {
    match e {
      SubjectDeleted(_) => :deleted
      Stopped(stop) => :stopped(stop)
    }
  }

  prove if registry.is_locked_out() { outcome is :stopped(_) }

  // What was fetched is saved however that ended. The report gives only the first reason to stop.
  known.save(last_pairs) catch unsaved {
    if outcome is not :stopped(_) { fail unsaved }
    Log.line("{system.unquoted_line(unsaved.reason)}")
  }

  match outcome {
    :checked(versions) => io.write_stdout(findings.add_subject(subject, versions.pairs))
    :deleted => {}
    :stopped(stop) => fail stop
  }
}

fn fetch_history(
  edit source: Registry,
  subject: Str,
  listed: [Int],
  last_pairs: PairCount?,
  edit known: KnownVersions,
) -> History {
  proved require known.is_new()

  // **There are no more pairs than were asked for,** and no older version's layout is read.
  claim if succeeds and last_pairs is some(count) { result.pairs.size <= count }
  claim if succeeds {
    every number in listed {
      if is_too_old(number, result, last_pairs) {
        KnownVersions.layout(_, _, _, number) never called
      }
    }
  }

  // **Each listed version is in the history,** unless it's the only one, deleted or too old.
  claim if succeeds {
    every number in listed {
      result.has(number)
        or listed.all(other => other == number)
        or was_read(subject, number, none)
        or is_too_old(number, result, last_pairs)
    }
  }

  // **Each holds what the registry sent for it,** or the reason why that couldn't be read.
  claim if succeeds {
    every version in result.versions {
      listed.has(version.number) and was_read(subject, version.number, version.schema)
    }
  }

  // **Two versions with none between them make exactly one pair,** unless one is deleted or too
  // old.
  claim if succeeds {
    every older in listed {
      every newer in listed {
        if older < newer and not listed.any(number => older < number < newer) {
          result.pairs.count(pair => pair.older == older and pair.newer == newer) == 1
            or was_read(subject, older, none)
            or was_read(subject, newer, none)
            or is_too_old(older, result, last_pairs)
        }
      }
    }
  }

  // **The subject counts as deleted exactly if the registry said so,** of it or of every version.
  claim if registry.was_said_deleted(subject) { fails SubjectDeleted(_) }
  claim if succeeds and result.versions.is_empty() { KnownVersions.layout never called }
  claim if fails SubjectDeleted(_) {
    registry.was_said_deleted(subject) or are_all_deleted(subject, listed)
  }

  claim if registry.is_locked_out() { fails Stopped(_) }

  var selection = Selection.new(listed, last_pairs), versions = History.new()

  // A lone version is in no pair, so it isn't worth a request.
  if selection.wanted_pairs == 0 { return versions }

  while selection.next(versions.pairs.size) is some(number) {
    invariant not registry.is_locked_out() and not registry.was_said_deleted(subject)
    invariant known.is_recheck_true(subject)
    invariant holds_chosen(versions, subject, selection)
    invariant is_within(versions, selection)
    invariant every other in listed {
      selection.has_reached(other) or KnownVersions.layout(_, _, _, other) never called
    }

    schema = known.schema(edit source, subject, number) else continue
    versions.add_at_either_end(Version { number, schema })
  }

  // A subject goes with the last of its versions.
  if versions.latest is none { fail SubjectDeleted {} }
  known.recheck_if_due(edit source, subject)

  proof history.neighbours_pair_once(versions, listed)
  versions
}
