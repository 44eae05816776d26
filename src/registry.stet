// The parts of the Confluent Schema Registry's API that a crawl uses.
//
// A method fails with SubjectDeleted if the subject that's being checked is gone. One that returns
// none means that just the version is.
import json { Json }
import ./avro
import ./layouts { Layout }
import ./requests { Answer, Failure, Sender, max_attempts }
import ./state { State }
import ./stopped { Stopped }
import ./stored_schema { Reference, SentSchema, StoredSchema, VersionNumber }

pub const page_size = 100

const max_empty_lists = 3  // of one subject's versions
const empty_list_delay = 1s

// One thing couldn't be read, and the crawl can go on without it.
pub data Unreadable { reason: Text }

// The subject that's being checked no longer exists.
pub data SubjectDeleted {}

data VersionId { subject: Text, version: Int }

fn id_of(reference: Reference) -> VersionId {
  VersionId { subject: reference.subject, version: reference.version }
}

// Many schemas share a reference, and a version never changes, so each is fetched once.
pub type Registry {
  sender: Sender,
  pub state: State,  // in which every request is noted for later runs
  referenced: Map<VersionId, StoredSchema> = Map(),
  broken: Set<VersionId> = Set(),  // references that have used up their attempts
}

pub fn Registry.new(take sender: Sender, take state: State) -> Registry {
  Registry { sender, state }
}

pub fn Registry.subjects_from(edit self, offset: Int) -> List<Text> {
  claim if succeeds {
    any Registry.get<List<Text>>(_, _) returned :found(page) { result == page }
  }

  :found(names) = @get<List<Text>>("/subjects?offset={offset}&limit={page_size}")
    else fail Unreadable { reason: "the registry has no list of subjects" }
  names
}

// A subject has at least one version, so an empty list is asked for again.
pub fn Registry.version_numbers(edit self, subject: Str) -> List<Int> {
  claim was_said_deleted(subject) == (fails SubjectDeleted(_))
  claim if fails SubjectDeleted(_) { ended_with_404() }
  claim if is_locked_out() { fails Stopped(_) }
  claim if succeeds {
    not result.is_empty()
      and any Registry.ask_for_numbers(_, _) returned :found(sent) {
        result == sent.map(number => Int(number))
      }
  }

  for attempt in 1..=max_empty_lists {
    :found(numbers) = @ask_for_numbers(subject) else fail SubjectDeleted {}
    if not numbers.is_empty() { return numbers.map(number => Int(number)) }
    if attempt < max_empty_lists {
      requests.delay_retry(empty_list_delay, "the registry lists no versions of {subject}")
    }
  }

  fail Unreadable { reason: "the registry lists no versions" }
}

fn Registry.ask_for_numbers(edit self, subject: Str) -> Answer<List<VersionNumber>> {
  @get<List<VersionNumber>>("/subjects/{subject}/versions")
}

// Asks for just this version, and doesn't read its schema or follow its references.
pub fn Registry.version(edit self, subject: Str, number: Int) -> StoredSchema? {
  // **It's what the registry sent for this very version.**
  claim if succeeds and result is some(stored) {
    stored.version == number
      and last Registry.stored_schema(_, subject, number) returned :found(sent)
      and sent == stored
  }

  claim if is_locked_out() { fails Stopped(_) }

  answer = @stored_schema(subject, number, max_attempts) catch Failure(failure) {
    @give_up(failure)
  }

  match take answer {
    :found(stored) => stored
    :missing(:version) => none
    :missing(:subject) => fail SubjectDeleted {}
  }
}

// Reads a version of `subject`, and fetches its references.
pub fn Registry.layout_of(edit self, subject: Str, stored: StoredSchema) -> Layout {
  check_is_avro(stored)
  var seen = Set<VersionId>()
  imports = @imports_of(subject, stored, edit seen)
  avro.parse(stored.schema, imports) catch e {
    fail Unreadable { reason: "invalid Avro: {e.reason}" }
  }
}

// **A failed request never passes for a deletion.**
pub spec fn ended_with_404() -> Bool {
  last Sender.get returned :missing(_) and Sender.get never failed
}

pub spec fn was_said_deleted(subject: Str) -> Bool {
  Registry.ask_for_numbers(_, subject) returned :missing(_)
    or Registry.stored_schema(_, subject, _) returned :missing(:subject)
}

pub spec fn is_locked_out() -> Bool { Sender.get failed :locked_out(_) }

// Returns the schemas that this one refers to, directly or not, each after those that it needs.
// `subject` is the one that's being checked.
fn Registry.imports_of(
  edit self,
  subject: Str,
  stored: StoredSchema,
  edit seen: Set<VersionId>,
) -> List<Text> {
  claim was_said_deleted(subject) == (fails SubjectDeleted(_))
  claim if succeeds { Sender.get never failed }
  claim if is_locked_out() { fails Stopped(_) }
  claim before Sender.get(_, _, _) { not is_locked_out() }

  var imports = List<Text>()
  for reference in stored.references {
    if not seen.add(id_of(reference)) { continue }
    target = @follow(subject, id_of(reference)) catch Unreadable(e) {
      fail Unreadable {
        reason: "its reference {reference.subject} v{reference.version}: {e.reason}",
      }
    }

    imports.append(@imports_of(subject, target, edit seen))
    imports.push(target.schema)
  }

  imports
}

fn Registry.follow(edit self, subject: Str, reference: VersionId) -> StoredSchema {
  if @referenced.get(reference) is some(known) { return known }

  // Waiting out the retries again for each version that needs it could take days.
  attempts = if @broken.has(reference) { 1 } else { max_attempts }
  answer = @stored_schema(reference.subject, reference.version, attempts) catch Failure(failure) {
    if failure is :unavailable(_) { @broken.add(reference) }
    @give_up(failure)
  }

  if answer is :missing(:subject) and reference.subject == subject { fail SubjectDeleted {} }
  :found(stored) = answer else fail Unreadable { reason: "it doesn't exist" }
  check_is_avro(stored)
  @referenced[reference] = stored
  stored
}

fn Registry.stored_schema(
  edit self,
  subject: Str,
  number: Int,
  attempts: Int,
) -> Answer<StoredSchema> {
  // **What's missing is just what the registry said.**
  claim if succeeds and result is :missing(what) {
    last Sender.get returned :missing(said) and said == what
  }

  answer = @sender.get("/subjects/{subject}/versions/{number}", edit @state, attempts)
  match take decode<SentSchema>(answer) {
    :found(sent) if sent.version == number => :found(sent.into_stored())
    :found(sent) => fail Unreadable { reason: "the registry sent version {sent.version} instead" }
    :missing(what) => :missing(what)
  }
}

fn check_is_avro(stored: StoredSchema) {
  if stored.schema_type != "AVRO" {
    fail Unreadable { reason: "it's a {stored.schema_type} schema, and only Avro is read" }
  }
}

fn Registry.get<T: Json + Owned>(edit self, path: Url) -> Answer<T> {
  claim if succeeds { Sender.get never failed }

  // **A refused key stops the crawl.**
  claim if is_locked_out() { fails Stopped(_) }

  answer = @sender.get(path, edit @state) catch Failure(failure) { @give_up(failure) }
  decode<T>(answer)
}

fn decode<T: Json + Owned>(answer: Answer<json.Doc>) -> Answer<T> {
  match answer {
    :found(document) => :found(document.root().decode<T>() catch e {
      fail Unreadable { reason: "unexpected reply: {e}" }
    })
    :missing(what) => :missing(what)
  }
}

// Decides whether a request that has failed stops the crawl, or only leaves one thing unread.
fn Registry.give_up(edit self, failure: Failure) -> never {
  match failure {
    :locked_out(reason) => fail Stopped { reason }
    :unavailable(reason) | :unreachable(reason) if @is_down() => fail Stopped { reason }
    :unavailable(reason) | :unreachable(reason) | :refused(reason) => fail Unreadable { reason }
  }
}

// Tells one broken entry, which shouldn't end hours of work, from a registry that's down.
fn Registry.is_down(edit self) -> Bool {
  _ = @sender.get("/subjects?offset=0&limit=1", edit @state) catch Failure(_) { return true }
  false
}
