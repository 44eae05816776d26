// Works out which page of subjects to ask for next, and when the list is complete.
//
// Offsets can't be trusted: pages overlap or repeat, and the list shifts when subjects are added or
// deleted. So each page goes through three steps, each in a part of its own:
// - listing_top keeps its names if they can be traced back to the top of the list.
// - listing_offset chooses the offset to ask for next.
// - listing_end counts how often the registry has shown the end of its list.
part listing_top, listing_offset, listing_end, listing_proof

pub type Progress = more | complete | no_subjects | stuck

pub type Listing {
  page_size: Size,  // how many names each request asks for
  pub readonly offset: Size = 0,
  previous: List<Text> = [],  // the latest reply, whether it was kept or not
  longest_page: Size = 0,
  passes: Passes = Passes {},
  end: End = End {},
}

// What became of a page.
type Fit =
  | empty
  | dropped   // Names may be missing before it.
  | fresh     // It was kept, and has a name that's new to this pass.
  | familiar  // It was kept, and has none.

pub fn Listing.new(page_size: Size) -> Listing { Listing { page_size } }

// Takes the page that the registry sent for `offset`.
pub fn Listing.add_page(edit self, page: [Text]) -> Progress {
  // **Pages aren't asked for without end.** Each has a new name, or uses up one of a few tries.
  claim if result is :more {
    @passes.names.size > old @passes.names.size
      or old @end.idle_pages < @end.idle_pages < max_idle_pages
  }

  // **A list with no subject is never complete,** since empty pages can hide any registry.
  claim if result is :complete { @has_names() }

  known = @passes.names.size
  is_repeat = page == @previous
  @longest_page = max(@longest_page, page.size)

  fit = @passes.add(page, @offset, is_repeat)
  looks_last = @looks_last(page, fit)
  next_offset = @next_offset(page.size, fit, looks_last)
  @end.add(fit, is_from_top: @passes.is_from_top())
  if looks_last and not is_repeat { @end.note_last_page(@offset) }
  @end.count_idle(has_new_name: @passes.names.size > known)

  @offset = next_offset
  @previous = page
  @end.progress(@has_names())
}

pub fn Listing.has_names(self) -> Bool { not @passes.names.is_empty() }

pub fn Listing.subjects(self) -> List<Text> {
  // **No subject is listed twice,** whatever the pages held.
  claim every name in result { result.count(other => other == name) == 1 }

  // **Every name that was kept is listed,** and no other.
  claim every name: Text { result.has(name) == @passes.names.has(name) }
  claim result.is_empty() == not @has_names()

  @passes.names.keys().sorted()
}
