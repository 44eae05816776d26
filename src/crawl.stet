// Lists the registry's subjects and checks each one. A crawl takes hours, so each subject's part of
// the report is printed as soon as it's known.
import io
import ./history { History, Schema, Version }
import ./listing { Listing }
import ./registry { Registry, Stopped, Unreadable }
import ./report { ExitCode, Report }

pub fn run(edit source: Registry) -> ExitCode {
  var findings = Report.new()
  check_all(edit source, edit findings) catch Stopped(e) {
    io.write_stdout(findings.add_gap(:rest_of_registry, e.reason))
  }

  io.write_stdout(findings.summary())
  findings.exit_code()
}

fn check_all(edit source: Registry, edit findings: Report) {
  // The whole list is read first, which leaves it the least time to shift.
  var list = Listing.new(registry.page_size)
  read_pages(edit source, edit list) catch Unreadable(e) {
    io.write_stdout(findings.add_gap(:unlisted_subjects, e.reason))
  }

  for subject in list.subjects() {
    check_subject(edit source, edit findings, subject) catch Unreadable(e) {
      io.write_stdout(findings.add_gap(:subject(subject), e.reason))
    }
  }
}

fn read_pages(edit source: Registry, edit list: Listing) {
  loop {
    match list.add_page(source.subjects_from(list.offset)) {
      :more => {}
      :complete => return
      :stuck => fail Unreadable { reason: "the registry's pages stopped advancing" }
    }
  }
}

fn check_subject(edit source: Registry, edit findings: Report, subject: Str) {
  numbers = history.in_order(source.version_numbers(subject) else return)
  var versions = History.new()

  // A lone version is in no pair, so it isn't worth a request.
  if numbers.size > 1 {
    for i, number in numbers {
      invariant if versions.latest is some(latest) {
        every later in numbers[i..] { latest.number < later }
      }

      schema = fetch_schema(edit source, subject, number) else continue
      versions.add(Version { number, schema })
    }
  }

  io.write_stdout(findings.add_subject(subject, versions.pairs))
}

fn fetch_schema(edit source: Registry, subject: Str, number: Int) -> Schema? {
  layout = source.layout(subject, number) catch Unreadable(e) { return :unreadable(e.reason) }
  :layout(try layout)
}
