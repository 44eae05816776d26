// Proves that repeated, empty and overlapping pages can't make part of a list pass for all of it.
// Nothing here runs in a crawl.
part of listing

// A page that's right begins 0 names early. One that's repeated may be a copy of any earlier reply.
pub type SteadyReply = early(Size) | repeat(Size) | empty

// Lists a registry that holds `all` throughout, and fills each page as far as it can. Returns none
// unless the list is called complete.
pub fn list_steady_registry(all: [Text], page_size: Size, replies: [SteadyReply]) -> List<Text>? {
  require page_size >= 1
  require every i in 0..all.size {
    every j in 0..i { all[j] != all[i] }
  }

  // **A complete list misses no subject.**
  claim if result is some(names) {
    every name in all { names.has(name) }
  }

  // **It makes none up.**
  claim if result is some(names) {
    every name in names { all.has(name) }
  }

  var listing = Listing.new(page_size), starts = List<Int>()
  for reply in replies {
    invariant listing.page_size == page_size
    invariant has_no_gap(listing.passes.current, all)
    invariant every name in listing.passes.current { listing.passes.names.has(name) }
    invariant has_all_before(listing.passes.names, listing.passes.unmet, all)
    invariant if listing.passes.unmet.is_empty() {
      has_all_before(listing.passes.names, listing.passes.current, all)
    }

    invariant if listing.passes.current.is_empty() {
      listing.passes.names.is_empty()
        and listing.passes.dropped.is_empty()
        and listing.previous.is_empty()
        and listing.offset == 0
        and listing.end.last_page_at is none
    }

    invariant every name in listing.passes.names { all.has(name) }
    invariant every sent in starts {
      0 <= sent <= all.size
        and (sent == all.size
          or listing.passes.names.has(all[sent])
          or listing.passes.dropped.has(all[sent]))
    }

    invariant if listing.end.last_page_at is not none {
      all.size > 0 and listing.passes.current.has(all[all.size - 1])
    }

    invariant if listing.end.times_shown > 0 {
      every name in all { listing.passes.names.has(name) }
    }

    start = match reply {
      :early(shift) => (listing.offset - shift).clamp(0, all.size)
      :repeat(request) => starts.get(request) else all.size
      :empty => all.size
    }

    starts.push(start)
    page = all[start..].first_items(page_size)
    if listing.add_page(page) is :complete { return listing.subjects() }
  }

  none
}

spec fn has_no_gap(names: Set<Text>, all: [Text]) -> Bool {
  every k in 0..all.size {
    every j in 0..k {
      every i in 0..j {
        if names.has(all[i]) and names.has(all[k]) { names.has(all[j]) }
      }
    }
  }
}

// `names` has every subject up to the last of `marks`.
spec fn has_all_before(names: Set<Text>, marks: Set<Text>, all: [Text]) -> Bool {
  every i in 0..all.size {
    every j in 0..=i {
      if marks.has(all[i]) { names.has(all[j]) }
    }
  }
}
