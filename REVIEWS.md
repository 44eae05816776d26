# Reviews

## 2027-01-07, at 9148c24
The built program was run against a scripted registry on a real socket. Below, each version is a
record `R` with the one field `id`, and is named by that field's type.

### Bugs
**1. A subject that's deleted while its versions are being fetched isn't left out.** With `--last`
it can fail a release on an old break, or cost a request for every version that it had. In each case
the subject's versions are listed, and from some point every request for it gets a 404 with the
error code 40401, "subject not found". `users` has two equal versions.

- **Input:** `orders` has v1 long and v2 int, and a full run saves them with `--state`. Then v3 int
  is added. In a run with `--last 1 --state`, `orders` is deleted just after v2 has been sent.

  **Right answer:** only `users v1 -> v2: compatible`, 1 subject, and exit code 0. NOTES.md says
  that a subject that's deleted during the crawl is left out. A `--last 1` run just before the
  deletion exits with 0, and so does one just after it.

  **What it did:** it exited with 1, for an old pair of a subject that it had been told was gone:

      orders v1 -> v2: INCOMPATIBLE backward
        backward: R.id: written as long, but read as int
      users v1 -> v2: compatible
      2 subjects, 2 pairs: 1 compatible, 1 incompatible, 0 undecided. Limited by --last 1.

- **Input:** `orders` has 200 versions, and is deleted just after they're listed. The run has
  `--limit 2 --last 1`.

  **Right answer:** 1 subject, in a few seconds. The first 40401 says that all of `orders` is gone,
  and `--last` is to spend no requests on older pairs.

  **What it did:** it asked for all 200 versions, took 104 seconds, and counted `2 subjects`.

- A full run does the like. If `orders` has long, int, int, int and is deleted after v2 has been
  sent, it reports `orders v1 -> v2: INCOMPATIBLE backward`, counts 2 subjects and exits with 1.

**2. A connection that's lost in the body of a 404 isn't tried again.** This is minor, and is never
silent.

- **Input:** `orders` lists v1, v2 and v3. The first two are long, and v3 has just been deleted. The
  first 404 for v3, with the error code 40402, closes 10 bytes short of its Content-Length.
- **Right answer:** ask again, leave v3 out and exit with 0. NOTES.md gives a lost connection eight
  attempts, and a 200 that's cut in the same way is asked for again.
- **What it did:** after that one attempt, it printed `orders v2 -> v3: UNDECIDED` and
  `v3: the registry answered with status 404`, and exited with 3.

### For the owner to decide
Each of these was seen. README.md or NOTES.md allows most of them, but they could hurt.

**A break can pass with exit code 0:**
- With `--state`, an older version that was replaced goes unnoticed. After int, int, int is saved
  and v2 becomes long, `--last 1` exits with 0, and without the folder with 1.
- That can happen even if the newest version changed too. If int, int, long is created again as
  long, int, int just after v1 has been fetched, the mix is saved. Later runs with the folder then
  exit with 0, where a fresh one exits with 1.
- Three empty pages at the start give `0 subjects` and exit code 0, for a registry of 150. Should a
  registry with no subjects pass a release at all? A list that always stops at the 120th name
  passes too.
- A union's `bank.Made` that becomes `shop.Made` is compatible, with no alias. So is a new field
  whose alias names a field that the reader still has.

**A request can go too soon, which risks the key:**
- `Retry-After: 3600s` can't be read, so it pauses for 300 seconds.
- A 429 with a Retry-After is followed by a request a second later if its headers are cut off, or
  are over about 260 KB. So is a 401 whose headers are cut off.
- If a run is killed after a 429's headers and before its body, the next doesn't keep its pause.
- If the `--state` folder is removed during a run and a second run creates it again, both go on.
  Together they sent 20 requests in a second, under `--limit 10`.

**Exit code 3 can block every release:**
- A registry that ignores `offset`, or whose pages hold one name, never gives anything else. Nor
  does one that has a Protobuf subject with two versions, or sends `"schemaType": null`.
- A pair is `UNDECIDED` if `orders` refers to `money` v2, and also to `tax`, which still refers to
  `money` v1. So is one with a reference to version -1, the latest.
- A short run's extra request for an old saved version (the open question in NOTES.md) isn't always
  harmless. A 403 for it stops the crawl and loses that subject's finished pairs, so a run that
  exits with 1 without the folder exits with 3. A lasting 500 for it costs two minutes.

### What else was tried, with no bug found
- **Paging:** every length from 0 to 304, and some 900 crawls with pages that were small, stale,
  repeated, empty or overlapping, or with subjects being deleted.
- **`--last` and `--state`:** odd values of the options, and 200 random histories of 25 full and
  short runs, compared with fresh runs while versions were added, deleted and replaced. Folders that
  were linked, nested or in use, files cut short, signals, and a full standard output.
- **Requests:** some 70 odd replies with a Retry-After, a body that drips for over a minute, the
  edges of `--limit` and `--per`, and odd keys, addresses and subject names.
- **Avro:** aliases, namespaces, defaults, logical types, references, and odd or invalid JSON.
- **Size:** 20,000 subjects took 5 seconds, and a chain of 3,000 references under one. A subject of
  1,000 versions and 470 MB took 8 seconds and 1.9 GB with `--state`. Renaming all of a union's
  records gives a report of 4 MB for 300 of them, and 188 MB for 2,000.

Not tried: a real registry, HTTPS, a clock that's set forward, and a network file system.

## 2027-01-07, second review, at 1bd83be
The code is the same as above, so that review's bugs still stand. This one looked where it didn't,
again with the built program and a scripted registry on a real socket.

### Bugs
Both are minor, and neither lets a break pass.

**1. If pages overlap and a batch of subjects is added during the listing, the listing can stick.**
It takes a page's worth of new names that sort before the others.

- **Input:** the registry has `s000` to `s199`, each with two equal versions. A page has up to 100
  names, and begins one name before the offset that was asked for, or at the start. After the third
  page, `a000` to `a199` are added. Nothing changes after that.
- **Right answer:** `400 subjects` and exit code 0, which is what the same registry gets if its
  pages don't overlap. Rule 7 in NOTES.md says that overlaps change neither the report nor the exit
  code.
- **What it did:** it asked for offset 0 again and again, got the right page each time, and gave up.
  It checked 200 subjects, exited with 3, and printed:

      NOT CHECKED: subjects that weren't listed: the registry's pages stopped advancing

- Subjects that were there all along can go unchecked too. With `s000` to `s309`, an overlap of 50,
  and `a000` to `a299` added after the second page, it checked 149. The smallest case with pages of
  100 has two subjects, an overlap of one, and 100 added after the first page.

**2. Over HTTPS, two requests can reach the registry together.**

- **Input:** `--limit 600 --per 1m`, and a registry whose TLS handshake takes 150 ms.
- **Right answer:** requests about 100 ms apart. NOTES.md says that they're evenly spaced, and some
  registries refuse a burst even if it's within their limit.
- **What it did:** the second request arrived 0.7 ms after the first, and the rest 101 ms apart.
  With `--limit 2` and a handshake of 600 ms, that gap was 1 ms in place of 500. The count in each
  period stayed within the limit.

### For the owner to decide
Each of these was seen. README.md or NOTES.md allows them, or says nothing about them.

**A break can pass with exit code 0:**
- Two repeated pages can hide subjects if the registry sends fewer than 100 names a page. One of 110
  subjects sent 50 names from each offset, and the two before them. Its third and fifth replies were
  copies of the first. The run gave `99 subjects` and exit code 0, and missed a break in the 106th.
  README.md allows that, as a page that "stops short", but rule 7 in NOTES.md rules it out.
- A reference is always fetched by its bare subject. So when `:.eu:orders` moves from `money` v1 to
  v2, it's judged by `money`, and a break in `:.eu:money` isn't seen in that pair. From memory,
  Confluent looks in the subject's own context. That wasn't checked against a real registry.
- A subject that's still listed, but whose versions get a 404 with the code 40401, is left out with
  no line on either output. A gateway that mangles the `/` in `team/orders` could do that every run.
- A subject's list of versions is never paged. If the registry sends only the first 100 of 101,
  `--last 1` checks v99 -> v100 and passes.

**A request can go too soon:**
- A clock that's set forward between runs cuts a saved pause, as README.md says. With the saved time
  moved back ten minutes to stand for that, a pause of 20 seconds lasted one.

**A crawl can be held up for days, or for good:**
- A shared reference that always gets a 500 costs 127 seconds for every version that uses it. Three
  versions took 381 seconds, so 1,000 would take 35 hours.
- A Retry-After that holds a Unix time is read as seconds, and pauses for some 30 years. With
  `--state`, later runs wait too. README.md only tells how to clear a damaged `schema-crawl.state`.

**Exit code 3 can block every release:**
- A registry that rounds `offset` down to a multiple of 100 has only its first 100 subjects checked.
- A subject named like a relative path, such as `./common.avsc`, is always `NOT CHECKED`.
- An HTTPS registry that sends no length, and closes without ending TLS, has every reply taken as
  cut off.

### What else was tried, with no bug found
- **HTTPS:** a trusted and an untrusted certificate, and handshakes that were closed, reset, refused
  or stalled.
- **Requests:** a Retry-After with a body that stalled, was badly chunked or had no length, idle
  connections closed at each turn, a process that was stopped and continued, and the rate over runs
  of up to a minute. That stayed within the limit, and at 93% of it or more.
- **Paging:** some 65,000 crawls, with subjects added or deleted in batches, pages of 2 to 100 names
  or with no limit, and overlaps of up to 99. On an unchanging registry with pages of 100, no mix of
  overlaps and up to three repeated or empty pages changed the counts or the exit code.
- **`--state`:** odd and relative paths, other people's files in the folder, a limit on file size,
  few file descriptors, closed standard streams, and a saved time in the future.
- **Avro and size:** defaults at the edges of int and long, aliases that swap fields, 100,000
  defaults, aliases or symbols, nesting on both sides of the limit, and `--last` on 500,000
  versions. Each took under a second.

Not tried: a real registry, a clock that changes during a run, a network file system, and a folder
that belongs to another user.
