// Recognizes the end of the list, or gives up on finding it.
//
// Any reply may be empty, or a copy of the one before, so neither proves anything by itself. The
// registry shows its end by a page that has room for more but nothing new, and then an empty one.
// README.md's limits say what can still fool that.
part of listing

// A registry whose pages are right may cost at most four requests that bring no new name, and it
// takes two of them to show the end once.
const ends_needed = 2

const max_empty_pages = 3  // from a registry that has listed no name at all

// A registry that ignores the offset would otherwise be asked forever.
const max_idle_pages = 30

type End {
  last_page_at: Size? = none,  // the offset of a page that looked like the last
  times_shown: Size = 0,       // since the latest page that was dropped or fresh
  idle_pages: Size = 0,        // pages in a row that had no new name
}

// Call this once the page's names have been kept.
fn Listing.looks_last(self, page: [Text], fit: Fit) -> Bool {
  (fit is :familiar or (fit is :fresh and page.size == 1)) and @has_room(page)
}

// A registry may send fewer names than it's asked for, so the longest page is the measure. A list
// that fits in one page may never show a shorter one. Such a page has room if it was asked to begin
// at its own last name or later, and no other name has been seen.
fn Listing.has_room(self, page: [Text]) -> Bool {
  if page.size >= @page_size { return false }
  page.size < @longest_page
    or (page.size == @passes.names.size
      and @offset >= page.size - 1
      and @passes.names.has_all(@passes.dropped))
}

// Only a pass that `is_from_top` can show the end.
fn End.add(edit self, fit: Fit, is_from_top: Bool) {
  match fit {
    :empty => if @last_page_at.take() is not none and is_from_top { @times_shown += 1 }
    :dropped | :fresh => {
      @last_page_at = none
      @times_shown = 0
    }
    :familiar => {}
  }
}

fn End.note_last_page(edit self, offset: Size) { @last_page_at = @last_page_at else offset }

fn End.count_idle(edit self, has_new_name: Bool) {
  @idle_pages = if has_new_name { 0 } else { @idle_pages + 1 }
}

fn End.progress(self, has_names: Bool) -> Progress {
  if not has_names {
    return if @idle_pages < max_empty_pages { :more } else { :no_subjects }
  }

  if @times_shown >= ends_needed { return :complete }
  if @idle_pages < max_idle_pages { :more } else { :stuck }
}
