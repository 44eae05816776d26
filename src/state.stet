// The folder in which runs keep what they learn. One run holds it at a time.
//
// Every run has a State, so that callers needn't ask whether there's a folder. Without one, it
// saves nothing.
import bytes { Bytes }
import codec
import io
import sha256
import system
import tasks
import web
import ./activity { Activity }
import ./checked_file { CheckedFile }
import ./stopped { Stopped }

const record_name = "schema-crawl.state"
const versions_prefix = "schema-crawl-"
const versions_suffix = ".versions"

pub type Refusal = in_use | other_registry | damaged | inaccessible(io.Error)

pub fn Refusal.cause(self) -> Text {
  match self {
    :in_use => "another run is using it"
    :other_registry => "it was saved for another REGISTRY_URL"
    :damaged => "its file {record_name} is damaged"
    :inaccessible(e) => e.unquoted()
  }
}

// `registry` is a hash, since an address may have a secret in it.
data Record { registry: Text, activity: Activity = activity.never_active }

Record is Bytes { is_saved = true }

type Folder { path: Path, lock: io.Lock, registry: Text }

pub program_only type State {
  folder: Folder?,
  activity: Activity,
  unsaved: Stopped? = none,  // why the activity isn't known to be on the disk
}
  claim every method { @has_folder() == (old self).has_folder() }

pub spec fn State.has_folder(self) -> Bool { @folder is not none }

pub fn without_folder() -> State { State { folder: none, activity: activity.never_active } }

// Takes the folder for this run, and creates it if it's missing.
pub fn open(folder: Path, site: web.Site) -> State {
  address = site.address_of("/subjects") else panic("any site can be asked for this path")
  take_folder(folder, hash(address)) catch io.Error(e) { fail Refusal.inaccessible(e) }
}

fn take_folder(folder: Path, registry: Str) -> State {
  // **A folder is only saved to once it's locked,** and is known to be new or this registry's.
  claim before CheckedFile.save<Record>(_, _) {
    io.lock returned _
      and any CheckedFile.load<Record>(_) returned found {
        found is :missing or (found is :intact(earlier) and earlier.registry == registry)
      }
  }

  // **What an earlier run noted is kept.**
  claim every CheckedFile.load<Record>(_) returned found {
    if succeeds and found is :intact(earlier) {
      result.activity == earlier.activity and result.folder?.registry == earlier.registry
    }
  }

  claim if succeeds { result.has_folder() and result.was_saved() }

  io.make_folders(folder)
  lock = io.lock("{folder}/", 0s) catch io.Error { reason: :busy, .. } { fail Refusal.in_use }
  versions_files = io.list_names(folder).filter(name => is_versions_file(name))
  record = match record_file(folder).load<Record>() {
    :intact(saved) => saved
    :missing if versions_files.is_empty() => Record { registry }
    :missing => Record { registry, activity: :sending }  // Some run has been here.
    :damaged => fail Refusal.damaged
  }

  if record.registry != registry { fail Refusal.other_registry }

  // These show, before anything is sent, that each file and the folder can be written.
  for name in versions_files { _ = io.open_to_write("{folder}/{name}", create: false) }
  record_file(folder).save(record)
  State { folder: Folder { path: folder, lock, registry }, activity: record.activity }
}

// A subject's name may be too long for a file's, or differ from another only in its case.
pub fn State.versions_file(self, subject: Str) -> CheckedFile? {
  folder = try @folder
  label = hash("{folder.registry} {subject}")
  name = versions_prefix + label + versions_suffix
  CheckedFile { path: "{folder.path}/{name}", label }
}

fn is_versions_file(name: Str) -> Bool {
  name.starts_with(versions_prefix) and name.ends_with(versions_suffix)
}

// Returns how long this run's first request has to wait, and says so if that's for a pause.
pub fn State.first_wait(self, period: Duration) -> Duration {
  require period > 0s
  claim if @has_folder() {
    any Clock.now() returned now { result == @activity.wait(now, period) }
  } else {
    result == 0s
  }

  if @folder is none { return 0s }
  now = Clock.now()
  wait = @activity.wait(now, period)
  if @activity.pause_left(now) > 0s {
    Log.line("an earlier run's pause isn't over, so waiting for {wait.round_up(1s)}")
  }

  wait
}

// Call this before each request, once any pause is over.
pub fn State.note_sending(edit self) {
  // **It only succeeds if the saved record says that a run is sending.**
  claim if succeeds {
    @activity is :sending
      and (@was_saved() or (@activity == old @activity and (old @unsaved) is none))
  }

  if @activity is not :sending { @note(:sending) }
  @confirm_saved()
}

// A failure is left for `confirm_saved`, so that the reply which asked for the pause is still read.
pub fn State.note_pause(edit self, duration: Duration) {
  // **The pause is saved, or else the failure is kept.**
  claim any Clock.now() returned now { @activity == :quiet(now, duration) }
  claim @was_saved() or @unsaved is not none

  @note(:quiet(Clock.now(), duration))
}

// Call this after the last request.
pub fn State.note_end(edit self) {
  // **A pause outlasts the run.**
  claim if (old @activity) is not :sending { @activity == old @activity }

  if @activity is :sending { @note_pause(0s) }
  @confirm_saved()
}

pub fn State.confirm_saved(self) {
  claim succeeds == (@unsaved is none)

  if @unsaved is some(failure) { fail failure }
}

// Call this last, however the crawl has ended. The next run wouldn't know of a pause that couldn't
// be saved, so this keeps it out until then.
pub fn State.close(edit self) {
  @note_end() catch e {
    left = @activity.pause_left(Clock.now())
    if left > 0s {
      Log.line("{system.unquoted_line(e.reason)}, so waiting out the pause of {left.round_up(1s)}")
      _ = tasks.sleep(left)
    }
  }
}

fn State.note(edit self, latest: Activity) {
  @activity = latest
  folder = @folder else return
  record = Record { registry: folder.registry, activity: latest }
  record_file(folder.path).save(record) catch e { @unsaved = saving_failed(e) }
}

// The activity has been saved, if there's a folder to save it in.
spec fn State.was_saved(self) -> Bool {
  if @folder is some(folder) {
    any CheckedFile.save<Record>(_, saved) returned _ {
      saved.registry == folder.registry and saved.activity == @activity
    }
  }
}

pub fn saving_failed(e: io.Error) -> Stopped { Stopped { reason: "saving failed: {e.unquoted()}" } }

fn record_file(folder: Path) -> CheckedFile {
  CheckedFile { path: "{folder}/{record_name}", label: record_name }
}

fn hash(text: Str) -> Text { codec.hex(sha256.sha256(text)) }
