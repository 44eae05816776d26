// Chooses the offset to ask for next. Each page is asked to begin with the last name of the one
// before, so that it can be kept. After one that's dropped or empty, the listing steps back.
part of listing

// Call this once the page's names have been kept, and before `end` is told of it.
fn Listing.next_offset(self, size: Size, fit: Fit, looks_last: Bool) -> Size {
  match fit {
    :empty => @offset_after_empty_page()
    // The top is in doubt, so another page has to come before offset 0 is asked again. An overlap
    // could bring the first page for any offset within it, so this one is a whole page on.
    :dropped if @offset == 0 => @page_size
    :dropped => @offset_back()
    :fresh | :familiar => @offset + @step_forward(size, fit, looks_last)
  }
}

fn Listing.offset_after_empty_page(self) -> Size {
  last_page_at = @end.last_page_at else return @offset_back()

  // The end has to be shown again. But a pass that may have begun with a copy can't show it.
  if @passes.is_from_top() { last_page_at } else { 0 }
}

fn Listing.step_forward(self, size: Size, fit: Fit, looks_last: Bool) -> Int {
  if looks_last {
    // Ask for what follows it. If this page should already have been empty, outrun the overlap.
    size + if @offset >= @passes.current.size { @end.idle_pages } else { 0 }
  } else if fit is :fresh or @was_previous_kept() {
    max(size - 1, 1)
  } else {
    // Stepping back found nothing, and a whole page on is the offset that just failed.
    max(size / 2, 1)
  }
}

fn Listing.was_previous_kept(self) -> Bool {
  @previous.first() is some(first) and @passes.current.has(first)
}

// Overlaps and copies carry the offset past the known names, so the last of those is tried first.
fn Listing.offset_back(self) -> Size {
  known = @passes.current.size
  if @passes.doubts_top {
    0
  } else if @offset >= known {
    max(@offset - @page_size, max(known - 1, 0))
  } else {
    max(@offset - max(@longest_page - 1, 1), 0)
  }
}
