// The terms that the crawl's claims use. Nothing here runs in a crawl.
part of crawl

// Each subject in the list has one entry, unless it was deleted, and no other subject has any.
spec fn is_accounted_for(entries: [Entry]) -> Bool {
  any Listing.subjects(_) returned subjects {
    are_all_reported = every subject in subjects { is_reported_once(entries, subject) }
    are_all_reported and every entry in entries {
      if subject_of(entry) is some(name) { subjects.has(name) }
    }
  }
}

spec fn is_reported_once(entries: [Entry], subject: Text) -> Bool {
  times = entries.count(entry => subject_of(entry) == subject)
  times == 1 or (times == 0 and is_deleted(subject))
}

spec fn is_deleted(subject: Str) -> Bool {
  registry.was_said_deleted(subject)
    or any Registry.version_numbers(_, asked) returned listed {
      asked == subject and are_all_deleted(subject, listed)
    }
}

spec fn are_all_deleted(subject: Str, listed: [Int]) -> Bool {
  every number in listed { was_read(subject, number, none) }
}

spec fn subject_of(entry: Entry) -> Text? {
  match entry {
    :checked(subject, _) | :not_checked(:subject(subject), _) => subject
    else => none
  }
}

spec fn has_gap(entries: [Entry]) -> Bool { entries.any(entry => entry is :not_checked(_, _)) }

spec fn was_all_listed() -> Bool {
  last Listing.add_page returned :complete
    and Registry.subjects_from never failed
    and every Registry.version_numbers(_, _) failed e { e is SubjectDeleted(_) }
}

spec fn was_any_listed() -> Bool {
  any Listing.subjects(_) returned subjects { not subjects.is_empty() }
}

// The history has all of the pairs that were asked for, and they're all newer than this version.
spec fn is_too_old(number: Int, found: History, last_pairs: PairCount?) -> Bool {
  last_pairs is some(count)
    and found.pairs.size == count
    and every version in found.versions { number < version.number }
}

// The history holds what was read for each version that has been chosen.
spec fn holds_chosen(found: History, subject: Str, selection: Selection) -> Bool {
  is_each_there = every number: Int {
    if selection.has(number) { found.has(number) or was_read(subject, number, none) }
  }

  is_each_there
    and every version in found.versions { was_read(subject, version.number, version.schema) }
}

// The history has only chosen versions, and no more pairs than are wanted. If it has that many, or
// none of the chosen is missing, it begins with the oldest that was chosen.
spec fn is_within(found: History, selection: Selection) -> Bool {
  is_full =
    found.pairs.size == selection.wanted_pairs or found.versions.size == selection.count() > 0
  found.versions.size <= selection.count()
    and found.pairs.size <= selection.wanted_pairs
    and found.versions.all(version => selection.has(version.number))
    and if is_full {
      found.earliest is some(earliest) and not selection.has_reached(earliest.number - 1)
    }
}

spec fn has_printed(before: Report, after: Report) -> Bool {
  io.printed() is some(printed) and after.text == before.text + printed
}
