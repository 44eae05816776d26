import ./pages { Pager, Reply, in_rotation, names, page_at }

data Listed { progress: Progress, subjects: List<Text>, pages: Int }

fn list(fetch: fn(Int) -> List<Text>, asked: Size = 100) -> Listed {
  var listing = Listing.new(asked), pages = 0
  loop {
    pages += 1
    progress = listing.add_page(fetch(listing.offset))
    if progress != :more {
      return Listed { progress, subjects: listing.subjects(), pages }
    }
  }
}

fn list_by_script(all: [Text], size: Int, script: [Reply]) -> Listed {
  var pager = Pager { script }
  list(offset => pager.answer(all, offset, size))
}

// No listing can tell this from an empty registry in the three requests that one may cost.
fn begins_like_empty_registry(script: [Reply]) -> Bool {
  script is [:empty, :empty | :repeat, :empty | :repeat, ..]
}

fn right_ending(all: [Text]) -> Progress {
  if all.is_empty() { :no_subjects } else { :complete }
}

test "a steady registry is listed, whatever its page size and overlap" {
  all = names(each(0..14))
  overlap = each(0..3)
  size = overlap + each(2..6)
  listed = list(offset => page_at(all, max(offset - overlap, 0), size))
  expect listed.progress == right_ending(all) and listed.subjects == all
}

test "listing takes few requests beyond one for each page" {
  all = names(991)
  expect list(offset => page_at(all, offset, 100)).pages == 14
}

test "a registry whose pages are right costs at most four requests with no new name" {
  count = each(0..310)
  size = each(2, 50, 100)
  expected = match count {
    0 => 3
    1 => 4
    else => (count - 1).ceil_div(size - 1) + 4
  }

  all = names(count)
  expect list_by_script(all, size, [])
    == Listed { progress: right_ending(all), subjects: all, pages: expected }
}

test "a registry that ignores the offset is stuck, and not complete" {
  all = names(each(1, 5))
  expect list(_ => all) == Listed { progress: :stuck, subjects: all, pages: 31 }
}

test "pages of one name aren't taken for the end" {
  all = names(3)
  expect list(offset => page_at(all, offset, 1)).progress == :stuck
}

// How many subjects there are, and the most that a page holds.
const shapes = [(1, 100), (2, 100), (100, 100), (150, 100), (300, 100), (7, 2), (4, 3), (20, 4)]

fn expect_listed(all: [Text], size: Int, script: [Reply]) {
  listed = list_by_script(all, size, script)
  if begins_like_empty_registry(script) {
    expect listed.progress == :no_subjects
  } else {
    expect listed.progress == :complete and listed.subjects == all
  }
}

test "no mix of repeated and empty pages in six requests changes the list" {
  (count, size) = shapes[each(0..shapes.size)]
  all = names(count)
  replies: [Reply] = [:right, :repeat, :empty]
  for mix in 0..3.pow(6) {
    script = List.filled_by(6, i => replies[mix / 3.pow(i) % 3])
    expect_listed(all, size, script)
  }
}

test "no three repeated, empty or short pages change the list" {
  all = names(each(3, 101, 150))
  faults = List.filled_by(3, _ => each(Reply.repeat, Reply.empty, Reply.cut(1), Reply.cut(40)))
  for third in 0..7 {
    for second in 0..third {
      for first in 0..second {
        var script = List.filled(7, Reply.right)
        for i, at in [first, second, third] { script[at] = faults[i] }
        expect_listed(all, 100, script)
      }
    }
  }
}

table Lapse | reply: Reply {
  nothing   | :right
  repeat    | :repeat
  empty     | :empty
}

type Lapses = List<Lapse> where not it.is_empty()

test "however long pages repeat or are empty, only a whole list is complete" (lapses: Lapses) {
  script = [Reply.right] + in_rotation(lapses.map(lapse => lapse.reply))
  for (count, size) in shapes {
    listed = list_by_script(names(count), size, script)
    expect listed.progress == :stuck or listed.subjects == names(count)
  }
}

type Overlap = Int where 0 <= it <= 50
type Overlaps = List<Overlap> where not it.is_empty()

fn overlapping(overlaps: [Overlap]) -> List<Reply> {
  in_rotation(overlaps.map(overlap => Reply.early(overlap)))
}

// Lists that end at or near the end of a page, and some that are shorter than an overlap.
const counts = [1, 2, 3, 11, 99, 100, 101, 150, 194, 199, 200, 450]

test "no overlaps change the list, however they vary" (overlaps: Overlaps) {
  for count in counts {
    listed = list_by_script(names(count), 100, overlapping(overlaps))
    expect listed.progress == :complete and listed.subjects == names(count)
  }
}

test "an overlap that keeps growing or shrinking doesn't change the list" {
  var script = List.filled_by(each(2..99), shift => Reply.early(shift))
  if each(false, true) { script.reverse() }
  for count in counts {
    listed = list_by_script(names(count), 100, in_rotation(script))
    expect listed.progress == :complete and listed.subjects == names(count)
  }
}

type Request = Int where 1 <= it < 12  // counting from 0

test "overlaps and a few lapses leave the list whole" (
  overlaps: Overlaps,
  lapses: [(Request, Lapse); 4],
) {
  var script = overlapping(overlaps)
  for (request, lapse) in lapses { script[request] = lapse.reply }
  for count in counts {
    listed = list_by_script(names(count), 100, script)
    expect listed.progress == :complete and listed.subjects == names(count)
  }
}

type Deleted = Int where 1 <= it <= 60

test "overlaps and a deletion leave the list whole" (
  overlaps: Overlaps,
  at: Request,
  deleted: Deleted,
) {
  for count in counts {
    if count <= deleted { continue }
    all = names(count)
    lasting = all[deleted..]
    var pager = Pager { script: overlapping(overlaps) }
    listed = list(offset => {
      pager.answer(if pager.sent.size < at { all[..] } else { lasting }, offset, 100)
    })

    expect listed.progress == :complete and listed.subjects.last_items(lasting.size) == lasting
  }
}

type Count = Int where 1 <= it <= 350

test "a batch that's added at the front is listed in full once a page has begun in it" (
  count: Count,
  added: Count,
  overlap: Overlap,
  lapses: [(Request, Lapse); 2],
) {
  var script = overlapping([overlap])
  for (request, lapse) in lapses { script[request] = lapse.reply }
  lasting = names(count)
  all = names(added, "a") + lasting
  for at in 1..6 {
    var pager = Pager { script }
    listed =
      list(offset => pager.answer(if pager.sent.size < at { lasting } else { all }, offset, 100))
    was_seen = pager.sent.any(page => page.first() is some(name) and name.starts_with("a"))
    expect listed.progress == :complete and listed.subjects == if was_seen { all } else { lasting }
  }
}

// The first page of a list that has grown looks just like an old copy of a later one.
test "copies of earlier pages aren't taken for the start of a list that has grown" {
  all = names(each(7, 12))
  replies: [Reply] = [:right, :repeat, :empty, :stale(2), :stale(3)]
  for mix in 0..5.pow(6) {
    script = [Reply.right, Reply.repeat] + List.filled_by(6, i => replies[mix / 5.pow(i) % 5])
    var pager = Pager { script }
    listed = list(offset => pager.answer(all, offset, 3), asked: 3)
    expect listed.progress == :complete and listed.subjects == all
  }
}

test "a first page that's sent again isn't the whole list if another name has been seen" {
  script: [Reply] = [:right, :repeat, :right, :early(3), :empty, :early(3), :empty]
  expect list_by_script(names(20), 4, script).subjects == names(20)
}

test "the registry that's proved about does get listed" {
  replies: List<SteadyReply> =
    [:early(0), :repeat(0), :empty] + List.filled(9, SteadyReply.early(5))
  expect list_steady_registry(names(150), 100, replies) == names(150)
}

test "an old full page doesn't show the end" {
  script = [Reply.right] + in_rotation([:empty, :early(1000)])
  expect list_by_script(names(150), 100, script).progress == :stuck
}

type Position = Int where 0 <= it < 20
type Shift = Int where 1 <= it <= 6

type Mishap =
  | nothing
  | repeat
  | empty
  | early(Shift)
  | late(Shift)
  | delete(Position)
  | add(Position)

test "no subject is missed or doubled, whatever happens between pages" (mishaps: [Mishap; 10]) {
  var all = names(20), lasting = names(20), previous = page_at(all, 0, 4), turn = 0
  asked = each(4, 100)
  listed = list(offset => {
    var page = List<Text>()
    mishap = mishaps.get(turn) else :nothing
    turn += 1
    match mishap {
      :delete(at) => {
        all.retain(name => name != names(20)[at])
        lasting.retain(name => name != names(20)[at])
      }
      :add(at) => {
        all.push_unique("s{at.zero_pad(3)}+")
        all.sort()
      }
      else => {}
    }

    // Nothing can show that the first page begins late, since no name is known to come before it.
    // And a short first page that keeps coming back between empty ones looks like a small registry.
    page = match mishap {
      :repeat if turn > 1 => previous
      :empty if turn > 1 => []
      :early(shift) if asked == 4 or shift < offset => page_at(all, max(offset - shift, 0), 4)
      :late(shift) if offset > 0 => page_at(all, offset + shift, 4)
      else => page_at(all, offset, 4)
    }

    previous = page
    page
  }, asked)

  expect listed.progress == :complete
  expect lasting.all(name => listed.subjects.count(found => found == name) == 1)
}
