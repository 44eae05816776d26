// Finds the top of the list, and keeps only the pages that follow on from it.
//
// A pass reads the list from its top. A page that begins with one of the pass's names leaves no
// gap, and any other is dropped. If subjects are added at the front, the list has a new top, and a
// new pass begins there.
//
// A page for offset 0 is the top if its first name has never been seen. Otherwise it may be a copy
// of a later page, though with an overlap the true first page comes for other offsets too. So the
// top is then in doubt until offset 0 has been asked again, after another page.
part of listing

type Passes {
  names: Set<Text> = Set(),    // all that have been kept, in any pass
  current: Set<Text> = Set(),  // those that have been kept in this pass
  unmet: Set<Text> = Set(),    // an earlier pass's names, until this one has reached any of them
  dropped: Set<Text> = Set(),  // the first name of each page that was dropped
  doubts_top: Bool = false,
}

// `is_repeat` says that the page is the same as the reply before.
fn Passes.add(edit self, page: [Text], offset: Size, is_repeat: Bool) -> Fit {
  first = page.first() else return :empty
  if offset == 0 and not is_repeat and (@doubts_top or not @has_seen(first)) {
    @take_as_top(first)
  } else if @doubts_top or not @current.has(first) {
    @dropped.add(first)
    if offset == 0 { @doubts_top = true }
    return :dropped
  }

  @keep(page)
}

fn Passes.has_seen(self, name: Str) -> Bool { @names.has(name) or @dropped.has(name) }

fn Passes.take_as_top(edit self, first: Str) {
  @doubts_top = false
  if @current.has(first) { return }

  // A top that has been seen before could still be a copy of a later page, with unseen names
  // between it and the old pass. So the new pass has to reach one of the old one's names. If an
  // older pass is still unmet, that's the one to reach.
  if @has_seen(first) and @unmet.is_empty() { @unmet = @current }
  @current.clear()
}

fn Passes.keep(edit self, page: [Text]) -> Fit {
  is_fresh = page.any(name => not @current.has(name))
  if page.any(name => @unmet.has(name)) { @unmet.clear() }
  @names.extend(page)
  @current.extend(page)
  if is_fresh { :fresh } else { :familiar }
}

// Whether this pass is known to follow on from the top, and not from a copy of a later page.
fn Passes.is_from_top(self) -> Bool { @unmet.is_empty() }
