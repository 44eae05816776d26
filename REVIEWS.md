# Reviews

## 2027-01-07, at 9148c24
The built program was run against a scripted registry on a real socket. Below, each version is a
record `R` with the one field `id`, and is named by that field's type.

### Bugs
**1. A subject that's deleted while its versions are being fetched isn't left out.** With `--last`
it can fail a release on an old break, or cost a request for every version that it had. In each case
the subject's versions are listed, and from some point every request for it gets a 404 with the
error code 40401, "subject not found". `users` has two equal versions.

- **Input:** `orders` has v1 long and v2 int, and a full run saves them with `--state`. Then v3 int
  is added. In a run with `--last 1 --state`, `orders` is deleted just after v2 has been sent.

  **Right answer:** only `users v1 -> v2: compatible`, 1 subject, and exit code 0. NOTES.md says
  that a subject that's deleted during the crawl is left out. A `--last 1` run just before the
  deletion exits with 0, and so does one just after it.

  **What it did:** it exited with 1, for an old pair of a subject that it had been told was gone:

      orders v1 -> v2: INCOMPATIBLE backward
        backward: R.id: written as long, but read as int
      users v1 -> v2: compatible
      2 subjects, 2 pairs: 1 compatible, 1 incompatible, 0 undecided. Limited by --last 1.

- **Input:** `orders` has 200 versions, and is deleted just after they're listed. The run has
  `--limit 2 --last 1`.

  **Right answer:** 1 subject, in a few seconds. The first 40401 says that all of `orders` is gone,
  and `--last` is to spend no requests on older pairs.

  **What it did:** it asked for all 200 versions, took 104 seconds, and counted `2 subjects`.

- A full run does the like. If `orders` has long, int, int, int and is deleted after v2 has been
  sent, it reports `orders v1 -> v2: INCOMPATIBLE backward`, counts 2 subjects and exits with 1.

**2. A connection that's lost in the body of a 404 isn't tried again.** This is minor, and is never
silent.

- **Input:** `orders` lists v1, v2 and v3. The first two are long, and v3 has just been deleted. The
  first 404 for v3, with the error code 40402, closes 10 bytes short of its Content-Length.
- **Right answer:** ask again, leave v3 out and exit with 0. NOTES.md gives a lost connection eight
  attempts, and a 200 that's cut in the same way is asked for again.
- **What it did:** after that one attempt, it printed `orders v2 -> v3: UNDECIDED` and
  `v3: the registry answered with status 404`, and exited with 3.

### For the owner to decide
Each of these was seen. README.md or NOTES.md allows most of them, but they could hurt.

**A break can pass with exit code 0:**
- With `--state`, an older version that was replaced goes unnoticed. After int, int, int is saved
  and v2 becomes long, `--last 1` exits with 0, and without the folder with 1.
- That can happen even if the newest version changed too. If int, int, long is created again as
  long, int, int just after v1 has been fetched, the mix is saved. Later runs with the folder then
  exit with 0, where a fresh one exits with 1.
- Three empty pages at the start give `0 subjects` and exit code 0, for a registry of 150. Should a
  registry with no subjects pass a release at all? A list that always stops at the 120th name
  passes too.
- A union's `bank.Made` that becomes `shop.Made` is compatible, with no alias. So is a new field
  whose alias names a field that the reader still has.

**A request can go too soon, which risks the key:**
- `Retry-After: 3600s` can't be read, so it pauses for 300 seconds.
- A 429 with a Retry-After is followed by a request a second later if its headers are cut off, or
  are over about 260 KB. So is a 401 whose headers are cut off.
- If a run is killed after a 429's headers and before its body, the next doesn't keep its pause.
- If the `--state` folder is removed during a run and a second run creates it again, both go on.
  Together they sent 20 requests in a second, under `--limit 10`.

**Exit code 3 can block every release:**
- A registry that ignores `offset`, or whose pages hold one name, never gives anything else. Nor
  does one that has a Protobuf subject with two versions, or sends `"schemaType": null`.
- A pair is `UNDECIDED` if `orders` refers to `money` v2, and also to `tax`, which still refers to
  `money` v1. So is one with a reference to version -1, the latest.
- A short run's extra request for an old saved version (the open question in NOTES.md) isn't always
  harmless. A 403 for it stops the crawl and loses that subject's finished pairs, so a run that
  exits with 1 without the folder exits with 3. A lasting 500 for it costs two minutes.

### What else was tried, with no bug found
- **Paging:** every length from 0 to 304, and some 900 crawls with pages that were small, stale,
  repeated, empty or overlapping, or with subjects being deleted.
- **`--last` and `--state`:** odd values of the options, and 200 random histories of 25 full and
  short runs, compared with fresh runs while versions were added, deleted and replaced. Folders that
  were linked, nested or in use, files cut short, signals, and a full standard output.
- **Requests:** some 70 odd replies with a Retry-After, a body that drips for over a minute, the
  edges of `--limit` and `--per`, and odd keys, addresses and subject names.
- **Avro:** aliases, namespaces, defaults, logical types, references, and odd or invalid JSON.
- **Size:** 20,000 subjects took 5 seconds, and a chain of 3,000 references under one. A subject of
  1,000 versions and 470 MB took 8 seconds and 1.9 GB with `--state`. Renaming all of a union's
  records gives a report of 4 MB for 300 of them, and 188 MB for 2,000.

Not tried: a real registry, HTTPS, a clock that's set forward, and a network file system.
