// The command line, and the order of the steps.
import cli
import io
import system
import ./census { Placed }
import ./moves { Moves }
import ./named { NamedFolder }
import ./patterns
import ./plan
import ./processes { Pid, Process }
import ./projects { Projects }
import ./report { Caution }
import ./skips { Skips }
import ./target { Target }
import ./usage
import ./wildcards { Wildcard }

// Shows which paths the file watches of some processes are on, and which folders to exclude.
data Options {
  pids: PidLists,             // the processes to look at, with commas between them
  folders: Folders,           // the project folders
  target: Count?,             // the most watches that may remain, or else 80% of the kernel's limit
  essential: List<cli.File>,  // a folder that has to stay watched, with * for any part of a name
  skip: List<cli.File>,       // a folder that isn't walked, so watches in it are unresolved
  patterns: Bool,             // propose patterns too, such as app/**/dist/**
  depth: Count = 2,           // how many levels of subfolders to show
  top: Count = 10,            // how many subfolders to show for each folder
  list: Bool,                 // print each watch's process and path in place of the report
}

Options is cli.Cli {
  pids as "-p --pid PIDS",
  folders as "FOLDER",
  target as "-t --target N",
  essential as "-e --essential FOLDER",
  skip as "--skip FOLDER"
}

type Count = Int where 0 <= it
type Folders = List<cli.File> where it.size > 0

type PidLists = List<PidList> where it.size > 0, "is needed"

// One use of --pid, in the form that `pgrep -d,` prints.
data PidList { pids: List<Pid> }

PidList is Shown {
  fn text(self) -> Text { @pids.map(pid => "{pid}").join(",") }
}

PidList is FromText {
  misfit = "must be process IDs with commas between them"

  fn read(text: Str) -> PidList? {
    var pids = List<Pid>()
    for word in text.split(',') { pids.push(try Pid.of(try word.parse_digits(10))) }
    PidList { pids }
  }
}

table Outcome  | exit_code: u8 {
  done         | 0
  out_of_reach | 1
  failed       | 2
  incomplete   | 3
}

fn run(options: Options) -> Outcome {
  // If anything couldn't be read, or was moved meanwhile, the exit code says so.
  claim if succeeds and result is :done | :out_of_reach {
    (every processes.survey(_) returned read { read.warnings.is_empty() })
      and (every projects.examine(_, _, _, _, _) returned walked { walked.warnings.is_empty() })
      and (every processes.confirm(_) returned read { read.warnings.is_empty() })
      and every Moves.warnings(_, _) returned warnings { warnings.is_empty() }
  }

  // No process is read unless the folders to skip were accepted.
  claim before processes.survey(_) { Skips.of returned _ }

  to_skip = Skips.of(
    options.skip.map(folder => folder.setting()),
    options.folders.map(folder => folder.setting()),
  )

  // A pattern is refused before any process is read, and a plain path only afterwards.
  var wildcards = List<Wildcard>(), plain_paths = List<cli.File>()
  for given in options.essential {
    match Wildcard.of(given.setting()) {
      some(wildcard) => wildcards.push(wildcard)
      none => plain_paths.push(given)
    }
  }

  first = processes.survey(options.pids.flat_map(list => list.pids))
  for warning in first.warnings { complain(warning) }
  if first.processes.is_empty() { return :failed }

  watched = Set.of(first.watches.map(watch => watch.file))
  marks = plain_paths.map(folder => NamedFolder.of(folder.path()))
  folders = options.folders.map(folder => NamedFolder.of_project(folder.path()))
  found = projects.examine(folders, watched, marks, wildcards, to_skip)
  for warning in found.warnings { complain(warning) }

  survey = processes.confirm(first)
  for warning in survey.warnings { complain(warning) }
  if survey.processes.is_empty() { return :failed }

  moves = found.moves.warnings(survey.watches)
  for warning in moves { complain(warning) }

  placed = census.place(survey.watches, found.tree.nodes, found.maybe_essential())
  outcome = if options.list {
    io.with_stdout(add => for watch in placed { add(report.listed(watch, found.tree)) })
    Outcome.done
  } else {
    print_report(options, survey.processes, found, placed)
  }

  is_complete = first.warnings.is_empty()
    and found.warnings.is_empty()
    and survey.warnings.is_empty()
    and moves.is_empty()
  if is_complete { outcome } else { :incomplete }
}

fn print_report(
  options: Options,
  holders: [Process],
  found: Projects,
  placed: [Placed],
) -> Outcome {
  // The exit code says whether excluding folders can meet the target that the user gave, with
  // --patterns or without.
  claim if succeeds and options.target is some(most) {
    result
      == if plan.propose(found.tree, placed, most).remaining <= most {
        Outcome.done
      } else {
        Outcome.out_of_reach
      }
  }

  target = if options.target is some(watches) {
    Target { watches }
  } else {
    Target.from_allowance()
  }

  tree = found.tree
  proposed = if options.patterns {
    patterns.propose(tree, found.doubts, placed, target.watches)
  } else {
    plan.propose(tree, placed, target.watches)
  }

  var sections: List<Text> = [
    report.overview(holders, placed, found.skipped.map(at => tree.path(at))),
    report.subtrees(tree, usage.by_subtree(tree, placed), holders, options.depth, options.top),
    report.proposal(
      proposed,
      target,
      tree,
      caution(found, placed, proposed.remaining - target.watches),
    ),
  ]

  if options.patterns {
    obstacles = patterns.obstacles_for(proposed, tree, found.doubts)
    if not obstacles.is_empty() { sections.push(report.missing_patterns(obstacles)) }
  }

  io.with_stdout(add => add(sections.join("\n")))
  if proposed.remaining <= target.watches { :done } else { :out_of_reach }
}

// `excess` is how many watches too many the exclusions leave.
fn caution(found: Projects, placed: [Placed], excess: Int) -> Caution? {
  if excess <= 0 or found.skipped.is_empty() { return none }
  if placed.any(watch => watch.node is none) { return :unresolved_watches }

  // A watch that can't be saved under its file's name might be under a name that was skipped.
  nodes = found.tree.nodes
  if found.skipped.all(at => nodes[at].is_essential) { return none }
  (is_kept, partly_found) = (plan.find_kept(found.tree), found.partly_found)
  unsaved = placed.count(watch => {
    partly_found.has(watch.file)
      and watch.node is some(at)
      and not nodes[at].is_essential
      and nodes[at].parent is some(folder)
      and is_kept[folder]
  })

  if unsaved >= excess { :unfound_names } else { none }
}

fn complain(message: Str) { Log.line("watch-budget: {system.unquoted_line(message)}") }

fn main() -> u8 {
  options = cli.read<Options>("watch-budget") catch e { return cli.report(e) }
  outcome = run(options) catch e {
    complain("{e}")
    Outcome.failed
  }

  outcome.exit_code
}
