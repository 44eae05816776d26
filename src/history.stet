// Pairs each of a subject's versions with the one before it, and judges the pair.
import ./compatibility { Problem, find_problems }
import ./layouts { Layout }
import ./resolution { is_readable }

pub type Schema = layout(Layout) | unreadable(reason: Text)
pub data Version { number: Int, schema: Schema }

pub type Verdict =
  | decided(backward: List<Problem>, forward: List<Problem>)
  | undecided(reasons: List<Text>)

pub data Pair { older: Int, newer: Int, verdict: Verdict }
pub type PairCount = Int where it >= 1

// Only the layouts at each end are kept, since a subject may have thousands.
pub type History {
  pub readonly pairs: List<Pair> = [],
  pub readonly earliest: Version? = none,
  pub readonly latest: Version? = none,
  pub readonly versions: ProofOnly<List<Version>> = proof_only([]),  // all that were added
}
  // **The pairs are those of each version with the next.**
  claim @pairs.size == max(@versions.size - 1, 0)
  claim every i in 0..@pairs.size { is_pair_of(@pairs[i], @versions[i], @versions[i + 1]) }
  claim identical(@earliest, @versions.first()) and identical(@latest, @versions.last())
  claim every i in 0..@versions.size {
    every j in 0..i { @versions[j].number < @versions[i].number }
  }
  // **No pair is there twice, and none is skipped.** Each begins where the one before it ended.
  claim every pair in @pairs { pair.older < pair.newer }
  claim every i in 1..@pairs.size { @pairs[i - 1].newer == @pairs[i].older }
  claim if @pairs.last() is some(pair) { @latest is some(latest) and latest.number == pair.newer }

pub fn History.new() -> History {
  claim result.versions.is_empty()

  History {}
}

pub fn History.add(edit self, take version: Version) {
  proved require if @latest is some(latest) { latest.number < version.number }

  // Each version but the first adds one pair, with the version before it.
  claim identical(@versions, old @versions + [version])
  claim @latest is some(latest) and identical(latest, version)
  claim if (old @latest) is some(previous) {
    @pairs.size == (old @pairs).size + 1
      and @pairs[..@pairs.size - 1] == old @pairs
      and is_pair_of(@pairs[@pairs.size - 1], previous, version)
  } else {
    @pairs.is_empty()
  }

  if @latest is some(latest) { @pairs.push(pair_of(latest, version)) } else { @earliest = version }
  @versions = proof_only(@versions + [version])
  @latest = version
}

pub fn History.add_older(edit self, take version: Version) {
  proved require if @earliest is some(earliest) { version.number < earliest.number }
  claim identical(@versions, [version] + old @versions)

  if @earliest is some(earliest) {
    @pairs.insert(0, pair_of(version, earliest))
  } else {
    @latest = version
  }

  @versions = proof_only([version] + @versions)
  @earliest = version
}

pub fn History.add_at_either_end(edit self, take version: Version) {
  proved require if @earliest is some(earliest) and @latest is some(latest) {
    version.number < earliest.number or latest.number < version.number
  }

  claim identical(@versions, old @versions + [version])
    or identical(@versions, [version] + old @versions)

  if @latest is some(latest) and version.number < latest.number {
    @add_older(version)
  } else {
    @add(version)
  }
}

pub spec fn History.has(self, number: Int) -> Bool {
  @versions.any(version => version.number == number)
}

pub proof fn neighbours_pair_once(history: History, numbers: [Int]) {
  claim every older in numbers {
    every newer in numbers {
      if history.are_neighbours(older, newer) {
        history.pairs.count(pair => pair.older == older and pair.newer == newer) == 1
      }
    }
  } by {
    paired_once(history, older, newer)
  }
}

spec fn History.are_neighbours(self, older: Int, newer: Int) -> Bool {
  older < newer
    and @has(older)
    and @has(newer)
    and not @versions.any(version => older < version.number < newer)
}

proof fn paired_once(history: History, older: Int, newer: Int) {
  claim if history.are_neighbours(older, newer) {
    history.pairs.count(pair => pair.older == older and pair.newer == newer) == 1
  }
}

// **Backward means that the newer layout reads the older one's data, and forward the reverse.** A
// pair is undecided exactly if one of its versions couldn't be read.
pub spec fn is_pair_of(pair: Pair, older: Version, newer: Version) -> Bool {
  if pair.older != older.number or pair.newer != newer.number { return false }
  (:layout(before), :layout(after)) = (older.schema, newer.schema)
    else return pair.verdict is :undecided(reasons) and not reasons.is_empty()
  pair.verdict is :decided(backward, forward)
    and backward.is_empty() == is_readable(reader: after, writer: before)
    and forward.is_empty() == is_readable(reader: before, writer: after)
}

fn pair_of(older: Version, newer: Version) -> Pair {
  Pair { older: older.number, newer: newer.number, verdict: judge(older, newer) }
}

fn judge(older: Version, newer: Version) -> Verdict {
  if (older.schema, newer.schema) is (:layout(before), :layout(after)) {
    backward = find_problems(reader: after, writer: before)
    forward = find_problems(reader: before, writer: after)
    return :decided(backward, forward)
  }

  :undecided([why_unreadable(older), why_unreadable(newer)].filter_map(reason => reason))
}

fn why_unreadable(version: Version) -> Text? {
  :unreadable(reason) = version.schema else return none
  "v{version.number}: {reason}"
}

// Returns each of the numbers once, from the oldest to the newest.
pub fn in_order(numbers: [Int]) -> List<Int> {
  claim every i in 0..result.size {
    every j in 0..i { result[j] < result[i] }
  }

  claim every number: Int { result.has(number) == numbers.has(number) }

  Set.of(numbers).keys().sorted()
}
