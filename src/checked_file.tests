import system { FakeDisk }

with Fs, Disk, FileInfo, FileControl = FakeDisk.new()

data Note is Bytes { text: Text }

fn notes() -> CheckedFile { CheckedFile { path: "notes", label: "notes" } }

test "what's saved is read back, and only under its own label" (note: Note) {
  expect notes().load<Note>() == :missing
  notes().save(note)
  expect notes().load<Note>() == :intact(note)
  expect CheckedFile { ..notes(), label: "other" }.load<Note>() == :damaged
}

test "a flipped bit, a lost end or an added byte is noticed, wherever it is" {
  notes().save(Note { text: "long" })
  whole = io.read("notes")
  var damaged: List<List<u8>> = [whole + [0]]
  for at in 0..whole.size {
    damaged.push(copy whole[..at])
    damaged.push(concat([whole[..at], [whole[at] ^ 1], whole[at + 1..]]))
  }

  for contents in damaged {
    Fs.files["notes"] = contents
    expect notes().load<Note>() == :damaged
  }
}
