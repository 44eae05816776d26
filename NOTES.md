# Notes

## Rules that must always hold
1. A layout is backward and forward compatible with itself.
2. A type change is accepted only along an allowed widening, and never in reverse.
3. A field that only the reader has passes only if its default is usable at every depth.
4. Each adjacent pair of versions is in the report exactly once. With `--last N`, that goes for each
   of a subject's N newest pairs, and no older pair is in it.
5. A few repeated or empty pages, or pages that overlap by varying amounts, change neither the
   report nor the exit code, within README.md's limits.
6. The crawler never asks for pages without end, unless new names keep coming.
7. A crawl never exits with 0 if it listed no subject, may have missed some, or couldn't check
   something, such as a listed subject whose versions it never saw. Its report says what's missing.
8. A subject that the registry says is deleted while it's being checked isn't in the report, its
   counts or the exit code. That holds even if it leaves no subject at all, and so exit code 0.
9. No request is sent during a pause that the registry asked for, even one that can't be read.
10. Requests never reach the registry faster than its limit. Nor does a connection that opens slowly
    bring two of them closer together than the limit's even spacing.
11. Runs that share a folder keep to the registry's pauses and its limit as if they were one run.
12. On a registry that works, a run with `--state` gives the same report and exit code as one
    without, however earlier runs ended. The only exception is an older version that was replaced
    while the newest saved one stayed the same.
13. Saved data that's been damaged is never used, and the key is never saved.
14. A run that's refused its folder sends nothing, and leaves what's saved as it was.

## Other rules
### Compatibility
- A field that only the reader has needs a default of its type. A field that only the writer has is
  skipped. A default has to be of that type at every depth, and a record in it can only leave out
  fields that have such defaults themselves.
- A union's default has to be a value of its first branch, and so has the value of each union inside
  a default. A fixed type's has to have as many characters as the type's size, whichever they are.
- A default that can't be used leaves its schema valid, and matters only where the writer lacks the
  field. The reason then ends `with an unusable default`, whatever is wrong with it.
- Fields match by name or by the reader's alias. Records, enums and fixed types match by their names
  without the namespace, or by the reader's alias.
- Every branch of a writer's union has to be readable. A reader's union reads a type by the branch
  that has its full name, or else has that as an alias, or else by the first branch that matches.
- An enum symbol that the reader lacks is a problem, unless the reader's enum has a default.
- Adding, removing or changing a logical type is incompatible, as is changing a decimal's precision
  or scale, or a fixed type's size. A named type has the logical type that it's defined with, and
  one that's written where the name is used is ignored. A logical type that's unknown or isn't well
  formed is compared as it's written.
- A problem is named by its record and field, once however many fields hold that record. `[]` after
  the name means an array's items, and `{}` a map's values.
- References to other subjects are followed, and each is fetched once in each run. One that couldn't
  be fetched is asked for again by the next version that needs it. Once it has used up its eight
  attempts as a reference, each later version makes just one, with no wait for a retry. Being
  throttled doesn't use that one up.
- If references define one type twice, as two versions of one subject do, the pair is `UNDECIDED`.

### The report
- Subjects are sorted by name. Control characters in names are replaced. The summary's numbers are
  plain digits.
- Versions are adjacent if no other exists between them, so v1 pairs with v3 once v2 is deleted.
  That goes for a version that's deleted during the crawl too.
- A subject is deleted once one of its own versions gets a 404 with the error code 40401, even as a
  reference of its own, and nothing more is asked about it. It's also deleted if every listed
  version gets 40402. Any other missing reference makes its pairs `UNDECIDED`.
- A version that can't be fetched, or isn't valid Avro, makes both of its pairs `UNDECIDED`. That
  includes Protobuf and JSON Schema, and JSON nested more than 10,000 levels deep.
- A `schemaType` that's missing or null means Avro.
- A listed subject has at least one version, so an empty list of them is asked for again after a
  second. After the third empty list the subject is `NOT CHECKED`, and the crawl goes on.
- A subject with one version has no pair, and its schema isn't fetched. It's only counted in the
  summary.
- With `--last N`, the newest pairs are those with the highest version numbers. A version that turns
  out to be deleted is replaced by the next older one, and an unreadable one isn't. No request is
  spent on checking an older pair, but a reference is followed however old it is.
- N can be at most 2^63 - 1. The summary gives it even if no pair was left out.

### Requests
- `--per` can be at most 366 days.
- Requests go one at a time, evenly spaced. Retries count toward the limit.
- The gap after a request counts from when its connection was open, so a slow reply doesn't add to
  it. If no reply came, it counts from when the request failed.
- Retry-After is obeyed with any status, up to some 30 years. It may be a number of seconds, several
  joined by commas, an HTTP date in `GMT` or `UTC`, or an ISO 8601 date and time with `Z` or an
  offset. Of several numbers, or several headers, the longest wait counts.
- A date is measured by both our clock and the registry's, and the longer wait is taken. The
  registry's clock is its Date header, in any of the same forms.
- Any other Retry-After can't be read, even an empty one or a list with one bad item. A line on
  standard error quotes it and gives the wait.
- A 429, or a 503 with Retry-After, is tried again for as long as it takes, with waits that double
  from 1 second to 5 minutes, or longer if it asks. A 429 with no Retry-After waits at least one
  whole period of the limit.
- A 408, another 5xx, a lost connection, a reply that isn't JSON or a minute without a whole reply
  gets eight attempts, with about two minutes of waits. Then the item is reported as unchecked, and
  the crawl goes on only if the registry still lists subjects.
- A 401 or a 403 stops the crawl at once, to protect the key, even if it's for just one subject.
- Redirects aren't followed. The key is only sent over HTTPS or to this machine.

### Paging
- The registry is expected to list subjects in a stable order. Each page is asked to overlap the one
  before, and the crawl steps back if it doesn't, so a deletion elsewhere can't hide a subject.
- If so many subjects are added at the front that a page begins among them, the crawl steps back and
  reads the list again from the top.
- A page that has been seen before is only taken for a new top once offset 0 has been asked again,
  after another page. The pages that follow it then have to lead to a known subject.
- If every subject that has been seen is deleted while the list is being read, the crawl may exit
  with 3, whether or not pages overlap. That looks like a registry that sends only copies or empty
  pages.
- The list is whole once the registry has shown its end twice, with no new name in between. It shows
  the end by a page that has room for more names but brings no new one, and then an empty page. A
  copy of the reply before doesn't count as the first of those. So a registry whose pages are all
  right costs at most four requests that bring no new name.
- A registry may send fewer names than the 100 that are asked for, so a page has room for more only
  if it's shorter than an earlier one, or holds every name seen and was asked to begin at the last
  of them or later. A page of just one name can show the end even if that name is new.
- The listing gives up after 30 pages in a row with no new name, if the first three pages are empty,
  or at a page that can't be read. The report then begins with a `NOT CHECKED` line, and the
  subjects that were found are checked.

### The state folder
- Every run lists the subjects and their versions, and fetches references, afresh.
- Each version that the registry sends for a pair is saved, even if it isn't valid Avro. A failed
  fetch isn't, and nor is a reply with another version's number.
- A subject's versions are saved before its part of the report is printed, or when the crawl stops
  partway through it. So a kill loses at most those of the subject in hand.
- The newest saved version that's still listed is fetched first. If its schema, type and references
  are unchanged, the other saved ones are used. Otherwise they're all fetched, and what's fetched
  replaces them. Saved versions that are no longer listed are dropped. But a subject's all stay if
  none of its versions is fetched, as when it has been deleted.
- With `--last`, a newest saved version that's older than the run's pairs is fetched after them. Its
  references aren't followed, and it doesn't make anything `UNDECIDED`. But a 403 for it stops the
  crawl, and a 40401 leaves the subject out.
- A run with `--last` only drops saved versions that are still listed if one of them has come back
  changed. If the newest is just gone or can't be fetched, and saving would lose any, it saves
  nothing for that subject. Nor does it replace a file that it failed to read.
- A run waits out the rest of any Retry-After, and of the wait after a 429 or a 503 with one. A line
  on standard error gives that wait, rounded up to a second. Waits after other errors aren't kept.
- A run's first request comes at least one of its own periods after the last run's last one. If
  that run may have been killed while sending, the period counts from this run's start.
- The folder is refused if it, or any of the crawler's files in it, can't be created, read or
  written. It's for the `REGISTRY_URL` that it was saved with, whether or not that ends in `/`.
- Damaged versions are fetched again, with a line on standard error.
- If saving fails once the crawl has begun, the crawl stops and exits with 3.
- A run that can't save a pause prints its report, says that it's waiting, and keeps the folder
  until the pause is over. Only then does it exit with 3.
- The crawler's files are `schema-crawl.state` and `schema-crawl-*.versions`. Others are left alone.
