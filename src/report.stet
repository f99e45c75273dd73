// Words the findings for a person. Nothing here uses a port.
import unicode
import ./processes { Pid, Process, Survey }

pub fn overview(survey: Survey) -> Text {
  var counts = Map<Pid, Int>()
  for watch in survey.watches { counts.increment(watch.pid) }

  var rows: List<List<Text>> = [["PID", "PROCESS", "INSTANCES", "WATCHES"]]
  for process in survey.processes {
    rows.push([
      "{process.pid}",
      process.name,
      process.instance_count.with_commas(),
      (counts.get(process.pid) else 0).with_commas(),
      sharing(process),
    ])
  }

  "{watches(survey.watches.size)} in {counted(survey.processes.size, "process", "processes")}.\n\n"
    + unicode.format_table(rows, [:right, :left, :right, :right])
}

fn sharing(process: Process) -> Text {
  if process.shares_with.is_empty() { return "" }
  "also holds watches counted under {process.shares_with.map(pid => "{pid}").join(", ")}"
}

fn watches(count: Int) -> Text { counted(count, "watch", "watches") }

fn counted(count: Int, one: Str, many: Str) -> Text {
  "{count.with_commas()} {if count == 1 { one } else { many }}"
}
