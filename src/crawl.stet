// Lists the registry's subjects and checks each one. A crawl takes hours, so each subject's part of
// the report is printed as soon as it's known.
part crawl_subject, crawl_terms

import io
import system
import ./history { History, PairCount, Version }
import ./known_versions { KnownVersions, was_read }
import ./listing { Listing }
import ./registry { Registry, SubjectDeleted, Unreadable }
import ./report { Entry, ExitCode, Report }
import ./requests
import ./selection { Selection }
import ./state
import ./stopped { Stopped }

// `last_pairs` is the N of `--last`. With it, only that many of each subject's newest pairs are
// checked.
pub fn run(edit source: Registry, last_pairs: PairCount?) -> ExitCode {
  // **Unless the crawl is stopped, each listed subject is in the report once,** or was deleted.
  claim if succeeds {
    any Report.summary(findings, _) returned _ {
      result.code == report.code_for(findings.entries)
        and (is_accounted_for(findings.entries)
          or (check_all failed Stopped(_)
            and findings.entries.last() is some(:not_checked(:rest_of_registry, _))))
    }
  }

  // **It exits with 3 if the list has no end, or a page or a list of versions can't be read.**
  claim if succeeds and result.code != 3 { was_all_listed() }

  // **It exits with 3 if it has listed no subject,** whatever the reason.
  claim if succeeds and result.code != 3 { was_any_listed() }

  // **A subject only counts as checked once some of its versions have been seen.**
  claim before Report.add_subject(_, subject, _) {
    any Registry.version_numbers(_, asked) returned numbers {
      asked == subject and not numbers.is_empty()
    }
  }

  // **What's printed is all of the report and then its summary,** and nothing else.
  claim if succeeds {
    any Report.summary(findings, _) returned ending { io.printed() == findings.text + ending.bytes }
  }

  // **Each subject and the summary get this run's `last_pairs`.**
  claim before fetch_history(_, _, _, count, _) { count == last_pairs }
  claim before Report.summary(_, count) { count == last_pairs }

  // **Nothing is sent once the key has been refused.**
  claim before requests.Sender.get(_, _, _) { not registry.is_locked_out() }

  var findings = Report.new()
  {
    check_all(edit source, edit findings, last_pairs)
    source.state.note_end()
  } catch Stopped(e) {
    io.write_stdout(findings.add_gap(:rest_of_registry, e.reason))
  }

  prove io.printed() == findings.text
  summary = findings.summary(last_pairs)
  io.write_stdout(summary)
  prove io.printed() == findings.text + summary.bytes
  findings.exit_code()
}

fn check_all(edit source: Registry, edit findings: Report, last_pairs: PairCount?) {
  proved require findings.entries.is_empty()
  claim if succeeds { is_accounted_for(findings.entries) }
  claim if succeeds and not has_gap(findings.entries) { was_all_listed() and was_any_listed() }
  claim if succeeds or fails Stopped(_) { has_printed(old findings, findings) }
  claim never uses Report.add_subject except [check_subject]
  claim before Listing.subjects(list) {
    read_pages failed Unreadable(_)
      or any read_pages(_, filled) returned _ { identical(filled, list) }
  }

  // The whole list is read first, which leaves it the least time to shift.
  var list = Listing.new(registry.page_size)
  read_pages(edit source, edit list) catch Unreadable(e) {
    io.write_stdout(findings.add_gap(:unlisted_subjects, e.reason))
  }

  subjects = list.subjects()
  prove has_gap(findings.entries) or not subjects.is_empty()
  for at, subject in subjects {
    invariant not registry.is_locked_out()
    invariant has_printed(old findings, findings)
    invariant has_gap(findings.entries) or (was_all_listed() and not subjects.is_empty())
    invariant every done in subjects[..at] { is_reported_once(findings.entries, done) }
    invariant every entry in findings.entries {
      if subject_of(entry) is some(name) { subjects[..at].has(name) }
    }

    spec earlier = findings.entries
    check_subject(edit source, edit findings, subject, last_pairs) catch Unreadable(e) {
      io.write_stdout(findings.add_gap(:subject(subject), e.reason))
    }

    prove if has_gap(earlier) { has_gap(findings.entries) }
    prove not subjects[..at].has(subject)
    prove earlier.count(entry => subject_of(entry) == subject) == 0
    prove is_reported_once(findings.entries, subject)
    prove every done in subjects[..at] { is_reported_once(findings.entries, done) }
  }
}

fn read_pages(edit source: Registry, edit list: Listing) {
  // **The listing gets each page that was sent for its offset,** until it's complete.
  claim before Listing.add_page(listing, page) {
    last Registry.subjects_from(_, offset) returned sent
      and offset == listing.offset
      and sent == page
  }

  claim if succeeds {
    last Listing.add_page returned :complete and Registry.subjects_from never failed
  }

  claim if succeeds { list.has_names() }
  claim if registry.is_locked_out() { fails Stopped(_) }
  claim if succeeds {
    Listing.add_page.calls.size == Registry.subjects_from.calls.size
  }

  claim before Registry.subjects_from(_, _) {
    every Listing.add_page returned progress { progress is :more }
  }

  loop {
    match list.add_page(source.subjects_from(list.offset)) {
      :more => {}
      :complete => return
      :no_subjects => fail Unreadable { reason: "the registry lists no subjects" }
      :stuck => fail Unreadable { reason: "the registry's pages stopped advancing" }
    }
  }
}
