// Words the report, and counts what's in it.
import printf
import ./history { Pair, Verdict }

pub table ExitCode | code: u8 {
  compatible       | 0
  incompatible     | 1
  bad_setting      | 2
  incomplete       | 3
}

pub type Report {
  subjects: Size = 0,
  compatible: Size = 0,
  incompatible: Size = 0,
  undecided: Size = 0,
  has_gaps: Bool = false,  // some subjects, and so their pairs, weren't seen at all
}

pub fn Report.new() -> Report { Report {} }

// Each `add_` method returns the text to print.
pub fn Report.add_subject(edit self, subject: Str, pairs: [Pair]) -> Text {
  // **A clean exit code means that every pair was found compatible.**
  claim (@exit_code() is :compatible)
    == ((old self).exit_code() is :compatible
      and pairs.all(pair => pair.verdict is :decided([], [])))

  @subjects += 1
  var text = ""
  for pair in pairs {
    match pair.verdict {
      :decided([], []) => @compatible += 1
      :decided(_, _) => @incompatible += 1
      :undecided(_) => @undecided += 1
    }

    text.add(line("{subject} v{pair.older} -> v{pair.newer}: {headline(pair.verdict)}"))
    for reason in reasons(pair.verdict) { text.add(line("  {reason}")) }
  }

  text
}

pub fn Report.add_gap(edit self, what: Str, reason: Str) -> Text {
  claim @exit_code() is :incomplete

  @has_gaps = true
  line("NOT CHECKED: {what}: {reason}")
}

pub fn Report.summary(self) -> Text {
  subjects = @subjects.with_noun("subject", "subjects")
  pairs = (@compatible + @incompatible + @undecided).with_noun("pair", "pairs")
  counts = "{@compatible} compatible, {@incompatible} incompatible, {@undecided} undecided"
  warning = if @exit_code() is :incomplete { " The check is INCOMPLETE." } else { "" }
  line("{subjects}, {pairs}: {counts}.{warning}")
}

pub fn Report.exit_code(self) -> ExitCode {
  if @has_gaps or @undecided > 0 { return :incomplete }
  if @incompatible > 0 { :incompatible } else { :compatible }
}

fn headline(verdict: Verdict) -> Str {
  match verdict {
    :decided([], []) => "compatible"
    :decided(_, []) => "INCOMPATIBLE backward"
    :decided([], _) => "INCOMPATIBLE forward"
    :decided(_, _) => "INCOMPATIBLE backward and forward"
    :undecided(_) => "UNDECIDED"
  }
}

fn reasons(verdict: Verdict) -> List<Text> {
  match verdict {
    :decided(backward, forward) => backward.map(problem => "backward: {problem.describe()}")
      + forward.map(problem => "forward: {problem.describe()}")
    :undecided(reasons) => reasons
  }
}

// Names come from the registry, and mustn't be able to forge a line or control the terminal.
fn line(text: Str) -> Text { printf.replace_control_chars(text) + "\n" }
