// Words the report, and counts what's in it.
import printf
import ./history { Pair, PairCount, Verdict }

pub table ExitCode | code: u8 {
  compatible       | 0
  incompatible     | 1
  bad_setting      | 2
  incomplete       | 3
}

// Something that wasn't seen at all, and so neither were its pairs.
pub type Gap = unlisted_subjects | subject(Text) | rest_of_registry

pub spec type Entry = checked(subject: Text, pairs: List<Pair>) | not_checked(Gap, reason: Text)

pub type Report {
  subjects: Size = 0,
  compatible: Size = 0,
  incompatible: Size = 0,
  undecided: Size = 0,
  has_gaps: Bool = false,
  pub readonly entries: ProofOnly<List<Entry>> = proof_only([]),  // all that has been added
  pub readonly text: ProofOnly<List<u8>> = proof_only([]),        // and how that was worded
}
  // **The summary's counts are those of what was added.**
  claim @subjects == @entries.count(entry => entry is :checked(_, _))
  claim @compatible == all_pairs(@entries).count(pair => is_compatible(pair))
  claim @incompatible == all_pairs(@entries).count(pair => is_incompatible(pair))
  claim @undecided == all_pairs(@entries).count(pair => pair.verdict is :undecided(_))
  claim @has_gaps == @entries.any(entry => entry is :not_checked(_, _))

spec fn all_pairs(entries: [Entry]) -> [Pair] {
  entries.flat_map(entry => if entry is :checked(_, pairs) { pairs } else { [] })
}

spec fn is_compatible(pair: Pair) -> Bool { pair.verdict is :decided([], []) }

spec fn is_incompatible(pair: Pair) -> Bool {
  pair.verdict is :decided(backward, forward) and backward.size + forward.size > 0
}

// The exit code that README.md gives for a report of these entries.
pub spec fn code_for(entries: [Entry]) -> Int {
  pairs = all_pairs(entries)
  if entries.any(entry => entry is :not_checked(_, _)) { return 3 }
  if pairs.any(pair => pair.verdict is :undecided(_)) { return 3 }
  if pairs.any(pair => is_incompatible(pair)) { 1 } else { 0 }
}

pub fn Report.new() -> Report {
  claim result.entries.is_empty() and result.text.is_empty()

  Report {}
}

// Each `add_` method returns the text to print.
pub fn Report.add_subject(edit self, subject: Str, pairs: [Pair]) -> Text {
  // **A clean exit code means that every pair was found compatible.**
  claim (@exit_code() is :compatible)
    == ((old self).exit_code() is :compatible
      and pairs.all(pair => pair.verdict is :decided([], [])))

  claim @entries == old @entries + [Entry.checked(subject, pairs)]
  claim @text == old @text + result.bytes

  // **Each pair is worded once,** in order, and nothing else is.
  claim result == pairs.map(pair => describe(subject, pair)).join("")

  @subjects += 1
  for at, pair in pairs {
    invariant @compatible == old @compatible + pairs[..at].count(done => is_compatible(done))
    invariant @incompatible == old @incompatible + pairs[..at].count(done => is_incompatible(done))
    invariant @undecided
      == old @undecided + pairs[..at].count(done => done.verdict is :undecided(_))

    match pair.verdict {
      :decided([], []) => @compatible += 1
      :decided(_, _) => @incompatible += 1
      :undecided(_) => @undecided += 1
    }
  }

  text = pairs.map(pair => describe(subject, pair)).join("")
  @entries = proof_only(@entries + [Entry.checked(subject, pairs)])
  @text = proof_only(@text + text.bytes)
  text
}

pub fn Report.add_gap(edit self, gap: Gap, reason: Str) -> Text {
  claim @exit_code() is :incomplete
  claim @entries == old @entries + [Entry.not_checked(gap, reason)]
  claim @text == old @text + result.bytes and result.starts_with("NOT CHECKED: ")

  @has_gaps = true
  what = match gap {
    :unlisted_subjects => "subjects that weren't listed"
    :subject(name) => "subject {name}"
    :rest_of_registry => "the rest of the registry"
  }

  text = "NOT CHECKED: " + line("{what}: {reason}")
  @entries = proof_only(@entries + [Entry.not_checked(gap, reason)])
  @text = proof_only(@text + text.bytes)
  text
}

pub fn Report.summary(self, last_pairs: PairCount?) -> Text {
  subjects = counted(@subjects, "subject")
  pairs = counted(@compatible + @incompatible + @undecided, "pair")
  counts = "{@compatible} compatible, {@incompatible} incompatible, {@undecided} undecided"
  scope = if last_pairs is some(count) { " Limited by --last {count}." } else { "" }
  warning = if @exit_code() is :incomplete { " The check is INCOMPLETE." } else { "" }
  line("{subjects}, {pairs}: {counts}.{scope}{warning}")
}

// `with_noun` would put commas in the number.
fn counted(count: Int, noun: Str) -> Text { "{count} {noun}{if count == 1 { "" } else { "s" }}" }

pub fn Report.exit_code(self) -> ExitCode {
  // **It's 3 if anything is undecided or unchecked, or else 1 if any pair is incompatible.**
  claim result.code == code_for(@entries)

  if @has_gaps or @undecided > 0 { return :incomplete }
  if @incompatible > 0 { :incompatible } else { :compatible }
}

fn describe(subject: Str, pair: Pair) -> Text {
  // **A pair has its own line, and one for each reason,** whatever its names hold.
  claim result.starts_with(
    line("{subject} v{pair.older} -> v{pair.newer}: {headline(pair.verdict)}")
  )
  claim result.bytes.count_of('\n') == 1 + reasons(pair.verdict).size

  var text = line("{subject} v{pair.older} -> v{pair.newer}: {headline(pair.verdict)}")
  for reason in reasons(pair.verdict) { text.add(line("  {reason}")) }
  text
}

fn headline(verdict: Verdict) -> Str {
  // **The line names just the directions that have a problem.**
  claim match verdict {
    :decided(backward, forward) => result.contains("backward") == not backward.is_empty()
      and result.contains("forward") == not forward.is_empty()
      and result.starts_with(
        if backward.is_empty() and forward.is_empty() { "compatible" } else { "INCOMPATIBLE" }
      )
    :undecided(_) => result == "UNDECIDED"
  }

  match verdict {
    :decided([], []) => "compatible"
    :decided(_, []) => "INCOMPATIBLE backward"
    :decided([], _) => "INCOMPATIBLE forward"
    :decided(_, _) => "INCOMPATIBLE backward and forward"
    :undecided(_) => "UNDECIDED"
  }
}

fn reasons(verdict: Verdict) -> List<Text> {
  // **Each problem has a line, under its own direction.**
  claim if verdict is :decided(backward, forward) {
    result.size == backward.size + forward.size and every i, reason in result {
      reason.starts_with(if i < backward.size { "backward: " } else { "forward: " })
    }
  }

  match verdict {
    :decided(backward, forward) => backward.map(problem => "backward: {problem.describe()}")
      + forward.map(problem => "forward: {problem.describe()}")
    :undecided(reasons) => reasons
  }
}

// Names come from the registry, and mustn't be able to forge a line or control the terminal.
fn line(text: Str) -> Text {
  claim result.ends_with("\n") and result.bytes.count_of('\n') == 1

  // **Nothing is left out of it,** and text that's safe to print isn't changed.
  claim result.char_count() == text.char_count() + 1
  claim result == text + "\n" or text.chars.remaining().any(c => c.is_unsafe_to_print())

  printf.replace_control_chars(text) + "\n"
}
