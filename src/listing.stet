// Works out which page of subjects to ask for next, and when the list is complete.
//
// Offsets can't be trusted: pages overlap or repeat, and the list shifts when subjects are added or
// deleted. So each page is asked to begin with the last name of the one before. A page that begins
// with a known name leaves no gap. Any other page is dropped, and the listing steps back.
//
// Any reply may be empty, or a copy of the one before, so neither proves anything by itself. The
// registry shows its end by a last page that's no copy, and then an empty page.

// Each of these is as high as it can be while a registry that's right costs two extra requests.
const ends_needed = 2
const empty_pages_needed = 3  // from a registry that has listed no name at all

// A registry that ignores the offset would otherwise be asked forever.
const max_idle_pages = 30

pub type Progress = more | complete | stuck

pub type Listing {
  pub readonly offset: Size = 0,
  names: Set<Text> = Set(),
  dropped: Set<Text> = Set(),  // the first name of each page that was dropped
  previous: List<Text> = [],   // the latest reply, whether it was kept or not
  longest_page: Size = 0,
  idle_pages: Size = 0,  // pages in a row that had nothing new
  // the offset of what looks like the last page, if an empty one follows
  last_page_at: Size? = none,
  ends_shown: Size = 0,  // since the latest page that was dropped or had a new name
}

pub fn Listing.new() -> Listing { Listing {} }

// Takes the page that the registry sent for `offset`.
pub fn Listing.add_page(edit self, page: [Text]) -> Progress {
  known = @names.size
  @longest_page = max(@longest_page, page.size)
  match page.first() {
    none => @add_empty_page()
    some(_) if @leaves_no_gap(page) => @keep(page)
    some(first) => {
      @dropped.add(first)
      @forget_end()
      @step_back()
    }
  }

  @previous = page
  @idle_pages = if @names.size > known { 0 } else { @idle_pages + 1 }
  if @is_whole() { return :complete }
  if @idle_pages < max_idle_pages { :more } else { :stuck }
}

fn Listing.is_whole(self) -> Bool {
  if @names.is_empty() { @idle_pages >= empty_pages_needed } else { @ends_shown >= ends_needed }
}

fn Listing.leaves_no_gap(self, page: [Text]) -> Bool {
  if @names.has(page[0]) { return true }

  // The list may begin with a new name, but a copy of a page that was dropped isn't its beginning.
  @offset == 0 and (not @dropped.has(page[0]) or page.any(name => @names.has(name)))
}

fn Listing.keep(edit self, page: [Text]) {
  if page.any(name => not @names.has(name)) { @forget_end() }
  @names.extend(page)
  if page.size == 1 and page != @previous { @last_page_at = @offset }
  @offset += max(page.size - 1, 1)
}

fn Listing.add_empty_page(edit self) {
  if @last_page_at.take() is some(offset) {
    @ends_shown += 1
    @offset = offset
  } else {
    @step_back()
  }
}

fn Listing.forget_end(edit self) {
  @last_page_at = none
  @ends_shown = 0
}

fn Listing.step_back(edit self) { @offset = max(@offset - max(@longest_page - 1, 1), 0) }

pub fn Listing.subjects(self) -> List<Text> {
  // **No subject is listed twice,** whatever the pages held.
  claim every name in result { result.count(other => other == name) == 1 }

  @names.keys().sorted()
}
