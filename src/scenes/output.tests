// Reads back what the program printed.
import io
import server/scenarios { CommandResult, run_command }
import /src/layouts { is_within, path_of }
import /src/pattern_model { Model }

// The paragraphs of a report, in their order.
pub type Section = overview | processes | subtrees | verdict | exclusions | reasons

pub fn section(result: CommandResult, which: Section) -> List<Text> {
  (result.stdout.split_text("\n\n").get(Int(which)) else "").lines().map(line => Text(line))
}

// The report from the line that gives the target on. `verdict` has the sentences that follow that
// line, `rows` the exclusions without their indent, and `reasons` the "No pattern for" lines.
pub data Proposal {
  exit_code: Int = 0,
  target: Text,
  verdict: List<Text>,
  rows: List<Text> = [],
  reasons: List<Text> = [],
}

// It's empty if there was no report.
pub fn Proposal.of(result: CommandResult) -> Proposal {
  var verdict = section(result, :verdict), rows = section(result, :exclusions)
  target = if verdict.is_empty() { "" } else { verdict.remove(0) }
  if not rows.is_empty() {
    header = rows.remove(0)
    expect header == "SAVES  EXCLUDE" and not rows.is_empty()
    for row in rows {
      expect row[4].is_digit() and row[5..7] == "  " and row == row.trim_end()
    }
  }

  Proposal {
    exit_code: result.exit_code,
    target,
    verdict,
    rows: rows.map(row => Text(row.trim_start())),
    reasons: section(result, :reasons),
  }
}

// Runs the program, which mustn't give a warning.
pub fn proposal(arguments: Str) -> Proposal {
  result = run_command(arguments)
  expect result.stderr == ""
  Proposal.of(result)
}

// Returns the process on each line of a list, with the path or "unresolved".
pub fn listed_watches(result: CommandResult) -> List<(Text, Text)> {
  result.stdout.lines().map(line => {
    (pid, some(path)) = line.cut('\t') else panic("each line has a tab")
    (Text(pid), if path.starts_with("unresolved: ") { "unresolved" } else { Text(path) })
  })
}

pub fn listed_paths(result: CommandResult) -> List<Text> {
  listed_watches(result).map(((_, path)) => copy path)
}

// Returns the lines that follow the list. A path that leads out of its project is given as the real
// one, since there may be several such paths to one folder.
pub fn reasons_of(result: CommandResult, model: Model) -> List<Text> {
  Proposal.of(result).reasons.map(line => {
    (start, some(path)) = line.trim_suffix(".").cut_text("match ") else panic("each has a path")
    (folder, some(name)) = path.cut_last('/') else panic("it begins with a slash")
    real = "{io.real_path(path_of(folder))}/{name}"
    project = model.outermost.first_where(top => is_within(path, top)) else panic("it's in one")
    if real.starts_with("{project}/") { copy line } else { "{start}match {real}." }
  })
}

pub fn ended_warning(watches: Str) -> Text {
  "watch-budget: left out {watches} that didn't last until the folders had been walked\n"
}

pub fn began_warning(watches: Str) -> Text {
  "watch-budget: {watches} began during the run, and had to be left unresolved: "
    + "run again once the tools are idle\n"
}
