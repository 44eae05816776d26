// One version of a subject, as the registry sends it.
import json { Json, RawJson }

// In a path, -1 would mean the latest version.
pub type VersionNumber = Int where it >= 1

pub data StoredSchema {
  version: VersionNumber,
  schema: Text,
  schema_type: Text = "AVRO",
  references: List<Reference> = [],
}

pub StoredSchema is Json { casing = :camel }

// Another subject's version, which defines types that a schema uses by name. `name` is only
// compared with the one that was saved, so it may be anything.
pub data Reference { subject: Text, version: VersionNumber, name: RawJson? = none }
