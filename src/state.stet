// The folder in which runs keep what they learn. One run holds it at a time.
import bytes { Bytes }
import codec
import io
import sha256
import web
import ./checked_file { CheckedFile }

const record_name = "schema-crawl.state"

pub type Refusal = in_use | other_registry | damaged | inaccessible(io.Error)

pub fn Refusal.cause(self) -> Text {
  match self {
    :in_use => "another run is using it"
    :other_registry => "it was saved for another REGISTRY_URL"
    :damaged => "its file {record_name} is damaged"
    :inaccessible(e) => e.unquoted()
  }
}

// `registry` is a hash, since an address may have a secret in it.
data Record { registry: Text }

Record is Bytes { is_saved = true }

pub program_only type State { folder: Path, lock: io.Lock, record: Record }

// Takes the folder for this run, and creates it if it's missing.
pub fn open(folder: Path, site: web.Site) -> State {
  address = site.address_of("/subjects") else panic("any site can be asked for this path")
  take_folder(folder, hash(address)) catch io.Error(e) { fail Refusal.inaccessible(e) }
}

fn take_folder(folder: Path, registry: Str) -> State {
  io.make_folders(folder)
  lock = io.lock("{folder}/", 0s) catch io.Error { reason: :busy, .. } { fail Refusal.in_use }
  record = match record_file(folder).load<Record>() {
    :intact(saved) => saved
    :missing => Record { registry }
    :damaged => fail Refusal.damaged
  }

  if record.registry != registry { fail Refusal.other_registry }

  // Saving it even if it's unchanged shows that the folder can be written.
  record_file(folder).save(record, durable: true)
  State { folder, lock, record }
}

fn record_file(folder: Path) -> CheckedFile {
  CheckedFile { path: "{folder}/{record_name}", label: record_name }
}

fn hash(text: Str) -> Text { codec.hex(sha256.sha256(text)) }
