// Words the findings for a person. Nothing here uses a port.
import unicode
import ./census { Placed }
import ./processes { Pid, Process }
import ./quoting { shown }
import ./tree { Tree }

pub fn overview(processes: [Process], placed: [Placed]) -> Text {
  var held = Map<Pid, Int>(), unresolved = Map<Pid, Int>()
  for watch in placed {
    held.increment(watch.pid)
    if watch.node is none { unresolved.increment(watch.pid) }
  }

  var rows: List<List<Text>> = [["PID", "PROCESS", "INSTANCES", "WATCHES", "UNRESOLVED"]]
  for process in processes {
    rows.push([
      "{process.pid}",
      process.name,
      process.instance_count.with_commas(),
      (held.get(process.pid) else 0).with_commas(),
      (unresolved.get(process.pid) else 0).with_commas(),
      sharing(process),
    ])
  }

  resolved = placed.count(watch => watch.node is not none)
  "{watches(placed.size)} in {counted(processes.size, "process", "processes")}: "
    + "{resolved.with_commas()} in the project folders, "
    + "{(placed.size - resolved).with_commas()} unresolved.\n\n"
    + unicode.format_table(rows, [:right, :left, :right, :right, :right])
}

// Returns the watch's line for --list.
pub fn listed(watch: Placed, tree: Tree) -> Text {
  if watch.node is some(at) { return "{watch.pid}\t{shown(tree.path(at))}\n" }
  device = watch.file.device
  "{watch.pid}\tunresolved: inode {watch.file.inode} on device {device.major}:{device.minor}\n"
}

fn sharing(process: Process) -> Text {
  if process.shares_with.is_empty() { return "" }
  "also holds watches counted under {process.shares_with.map(pid => "{pid}").join(", ")}"
}

fn watches(count: Int) -> Text { counted(count, "watch", "watches") }

fn counted(count: Int, one: Str, many: Str) -> Text {
  "{count.with_commas()} {if count == 1 { one } else { many }}"
}
