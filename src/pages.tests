// Pages of subjects, right and wrong, for the tests of listing and of whole crawls.

pub fn names(count: Int, prefix: Str = "s") -> List<Text> {
  List.filled_by(count, i => "{prefix}{i.zero_pad(3)}")
}

pub fn page_at(all: [Text], offset: Int, size: Int) -> List<Text> {
  copy all[min(offset, all.size)..].first_items(size)
}

pub type Reply =
  | right
  | repeat       // a copy of the reply before
  | stale(Size)  // a copy of any earlier reply, counting from the first
  | empty
  | early(Int)  // begins this many names before the offset
  | cut(Int)    // has only this many of its names

// Answers requests for pages by a script, and in the usual way once that runs out.
pub data Pager {
  script: List<Reply> = [],
  usual: Reply = :right,
  max_size: Int? = none,  // of a page, however many names are asked for
  sent: List<List<Text>> = [],
}

pub fn Pager.answer(edit self, all: [Text], offset: Int, asked: Int) -> List<Text> {
  size = min(asked, @max_size else asked)
  page = match @script.get(@sent.size) else @usual {
    :repeat if @sent.size > 0 => @sent[@sent.size - 1]
    :stale(request) if @sent.size > 0 => @sent[request % @sent.size]
    :right | :repeat | :stale(_) => page_at(all, offset, size)
    :empty => []
    :early(shift) => page_at(all, max(offset - shift, 0), size)
    :cut(kept) => page_at(all, offset, min(kept, size))
  }

  @sent.push(page)
  page
}

// A script that goes round these replies for longer than any test lists.
pub fn in_rotation(replies: [Reply]) -> List<Reply> {
  List.filled_by(200, i => replies[i % replies.size])
}
