# Notes

## Open questions
- **Which registry, and which layouts?** SPEC.md names neither. The crawler speaks the Confluent
  Schema Registry's REST API and reads Avro, whose widenings are the ones that SPEC.md gives as
  examples.
- **Are string and bytes interchangeable?** Avro says so, but SPEC.md says that no widening is
  accepted in reverse. Only string to bytes is accepted, since bytes needn't be UTF-8.
- **Are int to float, long to float and long to double widenings?** They can round a large number.
  They're accepted, as Avro's readers accept them.
- **Does the report list compatible pairs?** SPEC.md asks for "each incompatible pair", and also
  for "each adjacent pair exactly once". Every pair gets a line, and an incompatible one gets its
  reasons too.

## Rules that must always hold
1. A layout is backward and forward compatible with itself.
2. A type change is accepted only along an allowed widening, and never in reverse.
3. Each adjacent pair of versions is in the report exactly once, even when pages overlap or repeat.
4. No request is sent during a pause that the registry asked for.
5. Requests never reach the registry faster than its limit.
6. A crawl that couldn't check something says so, and never passes for a clean one.
