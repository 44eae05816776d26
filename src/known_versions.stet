// Gives one subject's versions, from the `--state` folder where that can be trusted, and otherwise
// from the registry. All of the rule on trusting what's saved is in this file.
//
// A subject can be deleted and created again with the same numbers. So nothing that was saved is
// used, or saved again beside something new, until the registry has sent the newest of it again,
// unchanged. Asking for that version is called the recheck.
import bytes { Bytes }
import ./checked_file { CheckedFile }
import ./history { PairCount, Schema }
import ./layouts { Layout }
import ./registry { Registry, SubjectDeleted, Unreadable }
import ./requests
import ./state
import ./stopped { Stopped }
import ./stored_schema { StoredSchema }

data Saved { versions: List<StoredSchema> }

Saved is Bytes { is_saved = true }

// It's `made` with the schema that it brought, or with none if that version has been deleted.
type Recheck = due | made(Schema?)

pub type KnownVersions {
  file: CheckedFile?,
  saved: Map<Int, StoredSchema>,  // by an earlier run, and still listed
  newest_saved: Int?,
  recheck: Recheck = :due,
  current: Map<Int, StoredSchema> = Map(),  // sent in this run, or shown to be unchanged
  is_file_outdated: Bool,
  is_file_unread: Bool,  // Reading it failed, so it may hold anything.
  sent: ProofOnly<List<StoredSchema>> = proof_only([]),  // all that were added
}
  // **A version is known only if it was sent in this run, or the newest saved one was, unchanged.**
  claim every number, stored in @current {
    @sent.has(stored)
      or (@saved.get(number) == stored
        and @sent.any(
          again => @newest_saved == again.version and @saved.get(again.version) == again
        ))
  }
  claim every number, _ in @saved { @newest_saved is some(newest) and number <= newest }

// With no file, nothing is kept.
pub fn load(take file: CheckedFile?, listed: [Int]) -> KnownVersions {
  // **Only what's listed now counts,** and none of it is known yet.
  claim every number, _ in result.saved { listed.has(number) }
  claim result.sent.is_empty() and result.current.is_empty() and result.is_new()

  numbers = Set.of(listed)
  (earlier, is_file_unread) = if file is some(source) { read_versions(source) } else { ([], false) }
  var saved = Map.of(earlier, stored => (Int(stored.version), stored))
  saved.retain((number, _) => numbers.has(number))
  KnownVersions {
    file,
    newest_saved: saved.keys().max(),
    is_file_outdated: saved.size < earlier.size,
    is_file_unread,
    saved,
  }
}

// Also returns whether reading the file failed.
fn read_versions(file: CheckedFile) -> (List<StoredSchema>, Bool) {
  contents = file.load<Saved>() catch _ {
    log_unusable(file)
    return ([], true)
  }

  if contents is :damaged { log_unusable(file) }
  (if contents is :intact(saved) { saved.versions } else { [] }, false)
}

fn log_unusable(file: CheckedFile) {
  Log.line("{file.path.display()} is damaged or unreadable, so fetching its versions again")
}

// Returns none if the version has been deleted.
pub fn KnownVersions.schema(
  edit self,
  edit source: Registry,
  subject: Str,
  number: Int,
) -> Schema? {
  claim if registry.is_locked_out() { fails Stopped(_) }
  claim registry.was_said_deleted(subject) == (fails SubjectDeleted(_))

  newest = @newest_saved else return @read(edit source, subject, number)

  // The recheck comes first, since it decides whether the older ones need a request.
  if number <= newest and @recheck is :due { @recheck = :made(@read(edit source, subject, newest)) }
  if number == newest and @recheck is :made(schema) { return schema }
  @read(edit source, subject, number)
}

// Call this once the pairs have been found. With `--last` they may all be newer than what's saved,
// and then nothing has led to the recheck. No pair depends on it, so its schema isn't read.
pub fn KnownVersions.recheck_if_due(edit self, edit source: Registry, subject: Str) {
  claim before KnownVersions.add(_, added) { was_just_sent(subject, added) }
  claim if registry.is_locked_out() { fails Stopped(_) }
  claim registry.was_said_deleted(subject) == (fails SubjectDeleted(_))

  (some(newest), :due) = (@newest_saved, @recheck) else return
  sent = source.version(subject, newest) catch Unreadable(_) { return }
  if sent is some(stored) { @add(stored) }
}

fn KnownVersions.read(edit self, edit source: Registry, subject: Str, number: Int) -> Schema? {
  // **It holds the version's layout,** or the reason why that couldn't be read.
  claim if succeeds {
    match result {
      some(:layout(layout)) => any KnownVersions.layout(_, _, name, asked) returned some(found) {
        name == subject and asked == number and identical(found, layout)
      }
      some(:unreadable(why)) => any KnownVersions.layout(_, _, name, asked) failed Unreadable(e) {
        name == subject and asked == number and e.reason == why
      }
      none => KnownVersions.layout(_, _, subject, number) returned none
    }
  }

  layout = @layout(edit source, subject, number) catch Unreadable(e) {
    return :unreadable(e.reason)
  }

  :layout(try layout)
}

fn KnownVersions.layout(edit self, edit source: Registry, subject: Str, number: Int) -> Layout? {
  claim if succeeds and result is none {
    registry.ended_with_404() and requests.Sender.get.calls.size == 1
  }

  claim if succeeds { requests.Sender.get never failed }
  claim if registry.is_locked_out() { fails Stopped(_) }
  claim registry.was_said_deleted(subject) == (fails SubjectDeleted(_))

  // **Only what the registry sent for this very version becomes known.**
  claim before KnownVersions.add(_, added) {
    added.version == number and was_just_sent(subject, added)
  }

  // **Only a version that's known goes without a request.**
  claim before Registry.version(_, name, asked) { name == subject and asked == number }
  claim before Registry.layout_of(_, _, stored) {
    (old @current).get(number) == stored or was_just_sent(subject, stored)
  }

  if @current.get(number) is some(known) { return source.layout_of(subject, known) }
  sent = try source.version(subject, number)
  @add(sent)
  source.layout_of(subject, sent)
}

fn KnownVersions.add(edit self, sent: StoredSchema) {
  if @file is none { return }
  @sent = proof_only(@sent + [sent])
  if @newest_saved == sent.version and @saved.get(sent.version) == sent {
    for number, stored in @saved { @current[number] = stored }
  } else {
    @current[sent.version] = sent
    @is_file_outdated = true
  }
}

// What wasn't shown to be unchanged is dropped, or a newer version would later vouch for it. If
// nothing was sent, there's no such version, and the file is as good as it was.
//
// A run with `--last` doesn't fetch again all that it would drop. So it leaves the file as it was,
// unless the subject is seen to have changed.
pub fn KnownVersions.save(self, last_pairs: PairCount?) {
  claim before CheckedFile.save<Saved>(_, kept) { kept.versions == @current.values() }

  // **A run with `--last` keeps each saved version that's still listed,** unless one has come back
  // changed.
  claim before CheckedFile.save<Saved>(_, kept) {
    last_pairs is none
      or (every _, earlier in @saved { kept.versions.has(earlier) })
      or any number, earlier in @saved { @current.get(number) is some(now) and now != earlier }
  }

  file = @file else return
  if @current.is_empty() or not @is_file_outdated { return }
  if last_pairs is not none and @would_drop_any() and not @has_changed() { return }
  file.save(Saved { versions: @current.values() }) catch e { fail state.saving_failed(e) }
}

fn KnownVersions.would_drop_any(self) -> Bool {
  @is_file_unread or @saved.any((number, _) => not @current.has(number))
}

fn KnownVersions.has_changed(self) -> Bool {
  @current.any((number, stored) => @saved.get(number) is some(earlier) and earlier != stored)
}

// ## Terms for claims

spec fn was_just_sent(subject: Str, stored: StoredSchema) -> Bool {
  last Registry.version(_, subject, stored.version) returned some(sent) and sent == stored
}

pub spec fn KnownVersions.is_new(self) -> Bool { @recheck is :due }

// The schema that's kept from the recheck is the one that was read then.
pub spec fn KnownVersions.is_recheck_true(self, subject: Str) -> Bool {
  if @recheck is :made(schema) {
    @newest_saved is some(newest) and was_read(subject, newest, schema)
  }
}

pub spec fn was_read(subject: Str, number: Int, schema: Schema?) -> Bool {
  any KnownVersions.read(_, _, name, asked) returned found {
    name == subject and asked == number and identical(found, schema)
  }
}
