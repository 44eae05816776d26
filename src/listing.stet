// Works out which page of subjects to ask for next, and when the list is complete.
//
// Offsets can't be trusted: pages overlap or repeat, and the list shifts when subjects are added or
// deleted. So each page is asked to begin with the last name of the one before. A page that begins
// with a known name leaves no gap. Any other page is dropped, and the listing steps back.

// A registry that ignores the offset would otherwise be asked forever.
const max_idle_pages = 30

pub type Progress = more | complete | stuck

pub type Listing {
  pub readonly offset: Size = 0,
  names: Set<Text> = Set(),
  longest_page: Size = 0,
  idle_pages: Size = 0,       // pages in a row that had nothing new
  expects_end: Bool = false,  // the last page had just one name, so the next should be empty
}

pub fn Listing.new() -> Listing { Listing {} }

// Takes the page that the registry sent for `offset`.
pub fn Listing.add_page(edit self, page: [Text]) -> Progress {
  if page.is_empty() and (@offset == 0 or @expects_end) { return :complete }

  known = @names.size
  leaves_no_gap = page.first() is some(first) and (@offset == 0 or @names.has(first))
  @expects_end = leaves_no_gap and page.size == 1
  @longest_page = max(@longest_page, page.size)
  if leaves_no_gap {
    @names.extend(page)
    @offset += max(page.size - 1, 1)
  } else {
    @offset = max(@offset - max(@longest_page - 1, 1), 0)
  }

  @idle_pages = if @names.size > known { 0 } else { @idle_pages + 1 }
  if @idle_pages < max_idle_pages { :more } else { :stuck }
}

pub fn Listing.subjects(self) -> List<Text> {
  // **No subject is listed twice,** whatever the pages held.
  claim every name in result { result.count(other => other == name) == 1 }

  @names.keys().sorted()
}
