// The versions of one subject that needn't be asked for again.
//
// A subject can be deleted and created again with the same numbers. So nothing that was saved is
// used until the registry has sent the newest of it again, unchanged.
import bytes { Bytes }
import ./checked_file { CheckedFile }
import ./history { PairCount }
import ./state
import ./stored_schema { StoredSchema }

data Saved { versions: List<StoredSchema> }

Saved is Bytes { is_saved = true }

pub type KnownVersions {
  file: CheckedFile?,
  saved: Map<Int, StoredSchema>,            // by an earlier run, and still listed
  pub readonly newest_saved: Int?,          // the one to fetch first
  current: Map<Int, StoredSchema> = Map(),  // sent in this run, or shown to be unchanged
  is_file_outdated: Bool,
  is_file_unread: Bool,  // Reading it failed, so it may hold anything.
  sent: ProofOnly<List<StoredSchema>> = proof_only([]),  // all that were added
}
  // **A version is known only if it was sent in this run, or the newest saved one was, unchanged.**
  claim every number, stored in @current {
    @sent.has(stored)
      or (@saved.get(number) == stored
        and @sent.any(
          again => @newest_saved == again.version and @saved.get(again.version) == again
        ))
  }
  claim every number, _ in @saved { @newest_saved is some(newest) and number <= newest }

// With no file, nothing is kept.
pub fn load(take file: CheckedFile?, listed: [Int]) -> KnownVersions {
  // **Only what's listed now counts,** and none of it is known yet.
  claim every number, _ in result.saved { listed.has(number) }
  claim result.sent.is_empty() and result.current.is_empty()

  numbers = Set.of(listed)
  (earlier, is_file_unread) = if file is some(source) { read_versions(source) } else { ([], false) }
  var saved = Map.of(earlier, stored => (Int(stored.version), stored))
  saved.retain((number, _) => numbers.has(number))
  KnownVersions {
    file,
    newest_saved: saved.keys().max(),
    is_file_outdated: saved.size < earlier.size,
    is_file_unread,
    saved,
  }
}

// Also returns whether reading the file failed.
fn read_versions(file: CheckedFile) -> (List<StoredSchema>, Bool) {
  contents = file.load<Saved>() catch _ {
    log_unusable(file)
    return ([], true)
  }

  if contents is :damaged { log_unusable(file) }
  (if contents is :intact(saved) { saved.versions } else { [] }, false)
}

fn log_unusable(file: CheckedFile) {
  Log.line("{file.path.display()} is damaged or unreadable, so fetching its versions again")
}

pub fn KnownVersions.get(self, number: Int) -> StoredSchema? {
  claim result == @current.get(number)  // and so the type's claim covers it

  @current.get(number)
}

// Call this with each version that the registry sends.
pub fn KnownVersions.add(edit self, sent: StoredSchema) {
  if @file is none { return }
  @sent = proof_only(@sent + [sent])
  if @newest_saved == sent.version and @saved.get(sent.version) == sent {
    for number, stored in @saved { @current[number] = stored }
  } else {
    @current[sent.version] = sent
    @is_file_outdated = true
  }
}

// What wasn't shown to be unchanged is dropped, or a newer version would later vouch for it. If
// nothing was sent, there's no such version, and the file is as good as it was.
//
// A run with `--last` doesn't fetch again all that it would drop. So it leaves the file as it was,
// unless the subject is seen to have changed.
pub fn KnownVersions.save(self, last_pairs: PairCount?) {
  claim before CheckedFile.save<Saved>(_, kept) { kept.versions == @current.values() }

  // **A run with `--last` keeps each saved version that's still listed,** unless one has come back
  // changed.
  claim before CheckedFile.save<Saved>(_, kept) {
    last_pairs is none
      or (every _, earlier in @saved { kept.versions.has(earlier) })
      or any number, earlier in @saved { @current.get(number) is some(now) and now != earlier }
  }

  file = @file else return
  if @current.is_empty() or not @is_file_outdated { return }
  if last_pairs is not none and @would_drop_any() and not @has_changed() { return }
  file.save(Saved { versions: @current.values() }) catch e { fail state.saving_failed(e) }
}

fn KnownVersions.would_drop_any(self) -> Bool {
  @is_file_unread or @saved.any((number, _) => not @current.has(number))
}

fn KnownVersions.has_changed(self) -> Bool {
  @current.any((number, stored) => @saved.get(number) is some(earlier) and earlier != stored)
}
