// The command line, and the order of the steps.
import cli
import io
import system
import ./cautions { Caution }
import ./census { Placed }
import ./moves { Moves }
import ./named { NamedFolder }
import ./patterns
import ./plan
import ./processes { Pid, Process }
import ./projects { Projects }
import ./report
import ./skips { Skips }
import ./target { Target }
import ./usage
import ./wildcards { Wildcard }

// Shows which paths the file watches of some processes are on, and which folders to exclude.
data Options {
  pids: PidLists,             // the processes to look at, with commas between them
  folders: Folders,           // the project folders
  target: Count?,             // the most watches that may remain, or else 80% of the kernel's limit
  essential: List<cli.File>,  // a folder that has to stay watched, with * for any part of a name
  skip: List<cli.File>,       // a folder that isn't walked, so watches in it are unresolved
  patterns: Bool,             // propose patterns too, such as app/**/dist/**
  depth: Count = 2,           // how many levels of subfolders to show
  top: Count = 10,            // how many subfolders to show for each folder
  list: Bool,                 // print each watch's process and path in place of the report
}

Options is cli.Cli {
  pids as "-p --pid PIDS",
  folders as "FOLDER",
  target as "-t --target N",
  essential as "-e --essential FOLDER",
  skip as "--skip FOLDER"
}

type Count = Int where 0 <= it
type Folders = List<cli.File> where it.size > 0

type PidLists = List<PidList> where it.size > 0, "is needed"

// One use of --pid, in the form that `pgrep -d,` prints.
data PidList { pids: List<Pid> }

PidList is Shown {
  fn text(self) -> Text { @pids.map(pid => "{pid}").join(",") }
}

PidList is FromText {
  misfit = "must be process IDs with commas between them"

  fn read(text: Str) -> PidList? {
    var pids = List<Pid>()
    for word in text.split(',') { pids.push(try Pid.of(try word.parse_digits(10))) }
    PidList { pids }
  }
}

table Outcome  | exit_code: u8 {
  done         | 0
  out_of_reach | 1
  failed       | 2
  incomplete   | 3
}

fn run(options: Options) -> Outcome {
  // If anything couldn't be read, or was moved meanwhile, the exit code says so.
  claim if succeeds and result is :done | :out_of_reach {
    (every processes.survey(_) returned read { read.warnings.is_empty() })
      and (every projects.examine(_, _, _, _, _) returned walked { walked.warnings.is_empty() })
      and (every processes.confirm(_) returned read { read.warnings.is_empty() })
      and every Moves.warnings(_, _) returned warnings { warnings.is_empty() }
  }

  // No process is read unless the folders to skip were accepted.
  claim before processes.survey(_) { Skips.of returned _ }

  to_skip = Skips.of(
    options.skip.map(folder => folder.setting()),
    options.folders.map(folder => folder.setting()),
  )

  // A pattern is refused before any process is read, and a plain path only afterwards.
  var wildcards = List<Wildcard>(), plain_paths = List<cli.File>()
  for given in options.essential {
    match Wildcard.of(given.setting()) {
      some(wildcard) => wildcards.push(wildcard)
      none => plain_paths.push(given)
    }
  }

  var warnings = Warnings {}
  before_walk = processes.survey(options.pids.flat_map(list => list.pids))
  warnings.print(before_walk.warnings)
  if before_walk.processes.is_empty() { return :failed }

  watched = Set.of(before_walk.watches.map(watch => watch.file))
  essentials = plain_paths.map(folder => NamedFolder.of(folder.setting().exact_bytes()))
  folders = options.folders.map(folder => NamedFolder.of_project(folder.setting().exact_bytes()))
  found = projects.examine(folders, watched, essentials, wildcards, to_skip)
  warnings.print(found.warnings)

  after_walk = processes.confirm(before_walk)
  warnings.print(after_walk.warnings)
  if after_walk.processes.is_empty() { return :failed }
  warnings.print(found.moves.warnings(after_walk.watches))

  placed = census.place(after_walk.watches, found.tree.nodes, found.maybe_essential())
  outcome = if options.list {
    io.with_stdout(add => for watch in placed { add(report.listed(watch, found.tree)) })
    Outcome.done
  } else {
    print_report(options, after_walk.processes, found, placed)
  }

  if warnings.has_printed { :incomplete } else { outcome }
}

fn print_report(
  options: Options,
  surveyed: [Process],
  found: Projects,
  placed: [Placed],
) -> Outcome {
  // The exit code says whether excluding folders can meet the target that the user gave, with
  // --patterns or without.
  claim if succeeds and options.target is some(most) {
    result
      == if plan.propose(found.tree, placed, most).remaining <= most {
        Outcome.done
      } else {
        Outcome.out_of_reach
      }
  }

  target = if options.target is some(watches) {
    Target { watches }
  } else {
    Target.from_allowance()
  }

  tree = found.tree
  proposed = if options.patterns {
    patterns.propose(tree, found.doubts, placed, target.watches)
  } else {
    plan.propose(tree, placed, target.watches)
  }

  excess = proposed.excess(target.watches)
  var sections: List<Text> = [
    report.overview(surveyed, placed, found.skipped.map(at => tree.path(at))),
    report.subtrees(tree, usage.by_subtree(tree, placed), surveyed, options.depth, options.top),
    report.proposal(proposed, target, tree, Caution.of(found, placed, excess)),
  ]

  if options.patterns {
    obstacles = patterns.obstacles_for(proposed, tree, found.doubts)
    if not obstacles.is_empty() { sections.push(report.missing_patterns(obstacles)) }
  }

  io.with_stdout(add => add(sections.join("\n")))
  if excess > 0 { :out_of_reach } else { :done }
}

// Prints warnings as they come, and remembers whether there was one.
type Warnings { has_printed: Bool = false }

fn Warnings.print(edit self, warnings: [Text]) {
  claim @has_printed == (old @has_printed or not warnings.is_empty())

  for warning in warnings { complain(warning) }
  if not warnings.is_empty() { @has_printed = true }
}

fn complain(message: Str) { Log.line("watch-budget: {system.unquoted_line(message)}") }

fn main() -> u8 {
  options = cli.read<Options>("watch-budget") catch e { return cli.report(e) }
  outcome = run(options) catch e {
    complain("{e}")
    Outcome.failed
  }

  outcome.exit_code
}
