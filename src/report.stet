// Words the findings for a person. Nothing here uses a port.
import unicode
import ./cautions { Caution }
import ./census { Placed }
import ./identity { FileId }
import ./plan { Exclusion, Plan }
import ./processes { Pid, Process }
import ./quoting { shown }
import ./real_paths { name_of }
import ./target { Target, default_percent }
import ./tree { Tree }
import ./usage { Usage }

pub fn overview(processes: [Process], placed: [Placed], skipped: [List<u8>]) -> Text {
  var held = Map<Pid, Int>(), unresolved = Map<Pid, Int>()
  for watch in placed {
    held.increment(watch.pid)
    if watch.node is none { unresolved.increment(watch.pid) }
  }

  var rows: List<List<Text>> = [["PID", "PROCESS", "INSTANCES", "WATCHES", "UNRESOLVED"]]
  for process in processes {
    rows.push([
      "{process.pid}",
      process.name,
      process.instance_count.with_commas(),
      (held.get(process.pid) else 0).with_commas(),
      (unresolved.get(process.pid) else 0).with_commas(),
      sharing(process),
    ])
  }

  resolved = placed.count(watch => watch.node is not none)
  "{watches(placed.size)} in {counted(processes.size, "process", "processes")}: "
    + "{resolved.with_commas()} in the project folders, "
    + "{(placed.size - resolved).with_commas()} unresolved.\n"
    + skipped.map(path => "Skipped {shown(path)}, so any watches in it are unresolved.\n").join("")
    + "\n"
    + unicode.format_table(rows, [:right, :left, :right, :right, :right])
}

// Returns a table of the watched folders, down to `depth` levels below each project folder. Each
// is followed by its `top` largest subfolders.
pub fn subtrees(tree: Tree, usage: [Usage], processes: [Process], depth: Int, top: Int) -> Text {
  var tops = List<Size>(), subfolders = List.filled(tree.nodes.size, List<Size>())
  for at, node in tree.nodes {
    match node.parent {
      none => tops.push(at)
      some(parent) => if node.is_folder and usage[at].watches > 0 { subfolders[parent].push(at) }
    }
  }

  names = Map.of(processes, process => (process.pid, process.name))
  var rows: List<List<Text>> = [["WATCHES", "PATHS", "TIMES", "SUBTREE", "WATCHED BY"]]
  var pending: List<(Line, Size)> = tops.reversed().map(at => (Line.folder(at), Size(0)))
  while pending.pop() is some((line, level)) {
    indent = "  ".repeat(level)
    match line {
      :folder(at) => {
        rows.push(usage_row(indent + shown(tree.nodes[at].name), usage[at], names))
        if level == depth { continue }
        var largest = subfolders[at].sorted_by(below => -usage[below].watches)
        if largest.size > top { pending.push((:others(largest.split_off(top)), level + 1)) }
        for below in reverse largest { pending.push((:folder(below), level + 1)) }
      }
      :others(folders) => {
        var total = Usage {}
        for at in folders { total.include(usage[at]) }
        label = "({counted(folders.size, "more folder", "more folders")})"
        rows.push(usage_row(indent + label, total, names))
      }
    }
  }

  unicode.format_table(rows, [:right, :right, :right])
}

// A line of that table is for one folder, or for the smaller ones that didn't get their own.
type Line = folder(Size) | others(List<Size>)

fn usage_row(label: Str, usage: Usage, names: Map<Pid, Text>) -> List<Text> {
  if usage.paths == 0 { return ["0", "0", "", label] }
  times = F64(usage.watches) / F64(usage.paths)
  watchers = usage.by_process.entry_list()
    .sorted_by(entry => (-entry.value, entry.key))
    .map(entry => "{names[entry.key]}[{entry.key}] {entry.value.with_commas()}")
  [
    usage.watches.with_commas(),
    usage.paths.with_commas(),
    times.to_fixed(1),
    label,
    watchers.join(", "),
  ]
}

pub fn proposal(plan: Plan, target: Target, tree: Tree, caution: Caution?) -> Text {
  var text = "The target is at most {watches(target.watches)}"
  if target.allowance is some(allowance) {
    text.add(
      ", {default_percent}% of the {allowance.with_commas()} that the kernel allows each user"
    )
  }

  excess = plan.excess(target.watches)
  if plan.exclusions.is_empty() {
    return text
      + if excess > 0 {
        ".\n{shortfall(plan, excess, caution)}\n"
      } else {
        ".\nIt's already met, so nothing needs excluding.\n"
      }
  }

  saving = plan.exclusions.sum(exclusion => exclusion.saving)
  text.add(".\nExcluding {kinds_of(plan.exclusions)} saves {watches(saving)}")
  text.add(" and leaves {plan.remaining.with_commas()}.\n")
  if excess > 0 { text.add("{shortfall(plan, excess, caution)}\n") }

  var rows: List<List<Text>> = [["SAVES", "EXCLUDE"]]
  for exclusion in plan.exclusions {
    rows.push([exclusion.saving.with_commas(), shown(spelled(exclusion, tree))])
  }

  text + "\n" + unicode.format_table(rows, [:right])
}

fn shortfall(plan: Plan, excess: Int, caution: Caution?) -> Text {
  verdict: Text = if plan.exclusions.is_empty() {
    "It can't be reached: no watch is in a folder that may be excluded."
  } else {
    "That's still {excess.with_commas()} too many, and nothing else may be excluded."
  }

  advice = "Run again without --skip."
  match caution {
    none => verdict
    some(:unresolved_watches) => "The target is missed by {excess.with_commas()}, "
      + "but unresolved watches may be in a skipped folder. {advice}"
    some(:unfound_names) =>
      "{verdict}\nBut a watched file may have another name in a skipped folder. {advice}"
  }
}

fn kinds_of(exclusions: [Exclusion]) -> Text {
  patterns = exclusions.count(exclusion => exclusion.is_pattern)
  folders = exclusions.size - patterns
  var kinds = List<Text>()
  if patterns > 0 { kinds.push(counted(patterns, "pattern", "patterns")) }
  if folders > 0 { kinds.push(counted(folders, "folder", "folders")) }
  kinds.join(" and ")
}

pub fn spelled(exclusion: Exclusion, tree: Tree) -> List<u8> {
  if not exclusion.is_pattern { return tree.path(exclusion.folder) }
  project = tree.path(tree.project_of(exclusion.folder))
  concat([project.strip_suffix("/") else project, "/**/", tree.nodes[exclusion.folder].name, "/**"])
}

// Says why some names have no pattern, given the folder or link that rules out each.
pub fn missing_patterns(obstacles: [List<u8>]) -> Text {
  obstacles
    .map(path => "No pattern for {shown(name_of(path))}: it would match {shown(path)}.\n")
    .join("")
}

// Returns the watch's line for --list.
pub fn listed(watch: Placed, tree: Tree) -> Text {
  if watch.node is some(at) { return "{watch.pid}\t{shown(tree.path(at))}\n" }
  FileId { device, subvolume, inode } = watch.file
  within = if subvolume is some(number) { ", subvolume {number}" } else { "" }
  "{watch.pid}\tunresolved: inode {inode} on device {device.major}:{device.minor}{within}\n"
}

fn sharing(process: Process) -> Text {
  if process.shares_with.is_empty() { return "" }
  "also holds watches counted under {process.shares_with.map(pid => "{pid}").join(", ")}"
}

fn watches(count: Int) -> Text { counted(count, "watch", "watches") }

fn counted(count: Int, one: Str, many: Str) -> Text {
  "{count.with_commas()} {if count == 1 { one } else { many }}"
}
