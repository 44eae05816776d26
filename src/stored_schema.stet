// One version of a subject, as the registry sends it and as it's saved.
import json { Json, RawJson }

// In a path, -1 would mean the latest version.
pub type VersionNumber = Int where it >= 1

// This is what's compared, and what `--state` folders hold, so its layout mustn't change.
pub data StoredSchema {
  version: VersionNumber,
  schema: Text,
  schema_type: Text = "AVRO",
  references: List<Reference> = [],
}

// A reply's type may be null or left out, and StoredSchema's can't be. If it could, two spellings
// of Avro would look like a changed version. So a reply is read as this, and then converted.
pub data SentSchema {
  version: VersionNumber,
  schema: Text,
  schema_type: Text?,
  references: List<Reference> = [],
}

pub SentSchema is Json { casing = :camel }

pub fn SentSchema.into_stored(take self) -> StoredSchema {
  SentSchema { version, schema, schema_type, references } = take self
  StoredSchema { version, schema, schema_type: schema_type else "AVRO", references }
}

// Another subject's version, which defines types that a schema uses by name. `name` is only
// compared with the one that was saved, so it may be anything.
pub data Reference { subject: Text, version: VersionNumber, name: RawJson? = none }
