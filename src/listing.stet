// Works out which page of subjects to ask for next, and when the list is complete.
//
// Offsets can't be trusted: pages overlap or repeat, and the list shifts when subjects are added or
// deleted. So each page is asked to begin with the last name of the one before. A page that begins
// with a known name leaves no gap. Any other page is dropped, and the listing steps back.
//
// If offset 0 brings an unknown name, the list has a new top, and a new pass begins there. A page
// that has been seen before may be a copy instead, though with an overlap the true first page comes
// for other offsets too. So it's asked for again after another page. Even then, the list isn't
// complete until the new pass has led to a name from the one before.
//
// Any reply may be empty, or a copy of the one before, so neither proves anything by itself. The
// registry shows its end by a page that has room for more but nothing new, and then an empty one.
// README.md says what can still fool that.
part listing_proof

// Each of these is as high as it can be while a registry that's right costs two extra requests.
const ends_needed = 2
const max_empty_pages = 3  // from a registry that has listed no name at all

// A registry that ignores the offset would otherwise be asked forever.
const max_idle_pages = 30

pub type Progress = more | complete | no_subjects | stuck

pub type Listing {
  page_size: Size,  // how many names each request asks for
  pub readonly offset: Size = 0,
  names: Set<Text> = Set(),
  pass: Set<Text> = Set(),     // the names that have been kept since the list last had a new top
  unmet: Set<Text> = Set(),    // an earlier pass's names, until this one has reached any of them
  doubts_top: Bool = false,    // Offset 0 brought a page that may be a copy.
  dropped: Set<Text> = Set(),  // the first name of each page that was dropped
  previous: List<Text> = [],   // the latest reply, whether it was kept or not
  longest_page: Size = 0,
  idle_pages: Size = 0,        // pages in a row that had nothing new
  last_page_at: Size? = none,  // the offset of a page that looked like the last
  ends_shown: Size = 0,        // since the latest page that was dropped or had a new name
}

pub fn Listing.new(page_size: Size) -> Listing { Listing { page_size } }

// Takes the page that the registry sent for `offset`.
pub fn Listing.add_page(edit self, page: [Text]) -> Progress {
  // **Pages aren't asked for without end.** Each has a new name, or uses up one of a few tries.
  claim if result is :more {
    @names.size > old @names.size or old @idle_pages < @idle_pages < max_idle_pages
  }

  // **A list with no subject is never complete,** since empty pages can hide any registry.
  claim if result is :complete { not @names.is_empty() }

  known = @names.size
  @longest_page = max(@longest_page, page.size)
  match page.first() {
    none => @add_empty_page()
    some(_) if @is_top(page) => @keep_top(page)
    some(first) if @pass.has(first) and not @doubts_top => @keep(page)
    some(first) => @drop_page(first)
  }

  @previous = page
  @idle_pages = if @names.size > known { 0 } else { @idle_pages + 1 }
  if @names.is_empty() {
    return if @idle_pages < max_empty_pages { :more } else { :no_subjects }
  }

  if @ends_shown >= ends_needed { return :complete }
  if @idle_pages < max_idle_pages { :more } else { :stuck }
}

fn Listing.is_top(self, page: [Text]) -> Bool {
  @offset == 0 and page != @previous and (@doubts_top or not @has_seen(page[0]))
}

fn Listing.has_seen(self, name: Str) -> Bool { @names.has(name) or @dropped.has(name) }

fn Listing.keep_top(edit self, page: [Text]) {
  if not @pass.has(page[0]) {
    if @has_seen(page[0]) and @unmet.is_empty() { @unmet = @pass }
    @pass.clear()
  }

  @doubts_top = false
  @keep(page)
}

fn Listing.drop_page(edit self, first: Str) {
  @dropped.add(first)
  @forget_end()
  if @offset > 0 { return @step_back() }
  @doubts_top = true
  @offset = @page_size
}

fn Listing.keep(edit self, page: [Text]) {
  follows_kept_page = @previous.first() is some(first) and @pass.has(first)
  has_new_name = page.any(name => not @pass.has(name))
  if has_new_name { @forget_end() }
  if page.any(name => @unmet.has(name)) { @unmet.clear() }
  @names.extend(page)
  @pass.extend(page)

  looks_last = (page.size == 1 or not has_new_name) and @has_room(page)
  if looks_last and page != @previous { @last_page_at = @last_page_at else @offset }

  @offset += if looks_last {
    // Ask for what follows it. If this page should already have been empty, outrun the overlap.
    page.size + if @offset >= @pass.size { @idle_pages } else { 0 }
  } else if has_new_name or follows_kept_page {
    max(page.size - 1, 1)
  } else {
    // Stepping back found nothing, and a whole page on is the offset that just failed.
    max(page.size / 2, 1)
  }
}

// A registry may send fewer names than it's asked for, so the longest page is the measure. A list
// that fits in one page may never show a shorter one. Such a page has room if it was asked to begin
// at its own last name or later, and no other name has been seen.
fn Listing.has_room(self, page: [Text]) -> Bool {
  if page.size >= @page_size { return false }
  page.size < @longest_page
    or (page.size == @names.size and @offset >= page.size - 1 and @names.has_all(@dropped))
}

fn Listing.add_empty_page(edit self) {
  offset = @last_page_at.take() else return @step_back()
  if @unmet.is_empty() {
    @ends_shown += 1
    @offset = offset
  } else {
    @offset = 0  // This pass may have begun with a copy.
  }
}

fn Listing.forget_end(edit self) {
  @last_page_at = none
  @ends_shown = 0
}

// Overlaps and copies carry the offset past the known names, so the last of those is tried first.
fn Listing.step_back(edit self) {
  @offset = if @doubts_top {
    0
  } else if @offset >= @pass.size {
    max(@offset - @page_size, max(@pass.size - 1, 0))
  } else {
    max(@offset - max(@longest_page - 1, 1), 0)
  }
}

pub fn Listing.subjects(self) -> List<Text> {
  // **No subject is listed twice,** whatever the pages held.
  claim every name in result { result.count(other => other == name) == 1 }

  // **Every name that was kept is listed,** and no other.
  claim every name: Text { result.has(name) == @names.has(name) }

  @names.keys().sorted()
}
