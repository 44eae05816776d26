import ./pages { names, page_at }

data Listed { progress: Progress, subjects: List<Text>, pages: Int }

fn list(fetch: fn(Int) -> List<Text>) -> Listed {
  var listing = Listing.new(), pages = 0
  loop {
    pages += 1
    progress = listing.add_page(fetch(listing.offset))
    if progress != :more {
      return Listed { progress, subjects: listing.subjects(), pages }
    }
  }
}

test "a steady registry is listed, whatever its page size and overlap" {
  all = names(each(0..14))
  overlap = each(0..3)
  size = overlap + each(2..6)
  listed = list(offset => page_at(all, max(offset - overlap, 0), size))
  expect listed.progress == :complete and listed.subjects == all
}

test "listing takes few requests beyond one for each page" {
  all = names(991)
  expect list(offset => page_at(all, offset, 100)).pages == 12
}

test "a registry that ignores the offset is stuck, and not complete" {
  all = names(each(1, 5))
  expect list(_ => all) == Listed { progress: :stuck, subjects: all, pages: 31 }
}

test "pages of one name aren't taken for the end" {
  all = names(3)
  expect list(offset => page_at(all, offset, 1)).progress == :stuck
}

type Position = Int where 0 <= it < 20
type Shift = Int where 1 <= it <= 6

type Mishap =
  | nothing
  | repeat
  | empty
  | early(Shift)
  | late(Shift)
  | delete(Position)
  | add(Position)

test "no subject is missed or doubled, whatever happens between pages" (mishaps: [Mishap; 10]) {
  var all = names(20), lasting = names(20), previous = page_at(all, 0, 4), turn = 0
  listed = list(offset => {
    var page = List<Text>()
    mishap = mishaps.get(turn) else :nothing
    turn += 1
    match mishap {
      :delete(at) => {
        all.retain(name => name != names(20)[at])
        lasting.retain(name => name != names(20)[at])
      }
      :add(at) => {
        all.push_unique("s{at.zero_pad(3)}+")
        all.sort()
      }
      else => {}
    }

    // Nothing can show that the first page is wrong, since no name is known to come before it.
    page = match mishap {
      :repeat if offset > 0 => previous
      :empty if offset > 0 => []
      :early(shift) => page_at(all, max(offset - shift, 0), 4)
      :late(shift) if offset > 0 => page_at(all, offset + shift, 4)
      else => page_at(all, offset, 4)
    }

    previous = page
    page
  })

  expect listed.progress == :complete
  expect lasting.all(name => listed.subjects.count(found => found == name) == 1)
}
