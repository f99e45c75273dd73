// Reads the watches that processes hold from /proc.
import io
import ./fdinfo
import ./identity { FileId }
import ./kernel { Comparison, Kernel }

pub type Pid = Int where 1 <= it <= 0x7fff_ffff

// An inotify instance that several processes hold belongs to the one with the lowest ID. The others
// have that ID in `shares_with`, and leave the instance out of their count.
pub data Process { pid: Pid, name: Text, instance_count: Int = 0, shares_with: List<Pid> = [] }

// One of the watches that the kernel charges for.
pub data Watch { pid: Pid, file: FileId }

// `warnings` says why anything may be missing or miscounted.
pub data Survey {
  processes: List<Process> = [],
  watches: List<Watch> = [],
  warnings: List<Text> = [],
}

// An open inotify instance, as one process sees it.
data Descriptor { pid: Pid, fd: i32, entries: List<fdinfo.Entry> }

// Has the first descriptor that was seen for each inotify instance.
type Instances { distinct: List<Descriptor> = [], has_guessed: Bool = false }

spec fn was_compared(one: Descriptor, other: Descriptor, answer: Comparison) -> Bool {
  any Kernel.compare(pid, fd, other_pid, other_fd) returned given {
    pid == one.pid
      and fd == one.fd
      and other_pid == other.pid
      and other_fd == other.fd
      and given == answer
  }
}

// Adds the descriptor's instance, or if that's already here, returns the process that it's under.
//
// Equal watches don't settle it. Two runs of one tool have them, and are charged twice, while one
// instance may change between two reads. So they only count if the kernel won't say.
fn Instances.add(edit self, take descriptor: Descriptor) -> Pid? {
  claim @distinct == if result is none { old @distinct + [old descriptor] } else { old @distinct }
  claim if old @has_guessed { @has_guessed }

  // Unless it owns up to a guess, it goes by the kernel's word alone.
  claim if not @has_guessed {
    match result {
      none => every known in old @distinct { was_compared(known, old descriptor, :different) }
      some(holder) => any known in old @distinct {
        known.pid == holder and was_compared(known, old descriptor, :same)
      }
    }
  }

  var lookalike: Pid? = none, is_unsure = false
  for known in @distinct {
    match Kernel.compare(i32(known.pid), known.fd, i32(descriptor.pid), descriptor.fd) {
      :same => return known.pid
      :different => {}
      :unknown => {
        is_unsure = true
        if known.entries == descriptor.entries { lookalike = known.pid }
      }
    }
  }

  if is_unsure { @has_guessed = true }
  if lookalike is none { @distinct.push(descriptor) }
  lookalike
}

// Reads each of the processes once, in the order of their IDs. One that can't be read in full is
// left out, with a warning.
pub fn survey(pids: [Pid]) -> Survey {
  var found = Survey {}, instances = Instances {}
  for pid in Set.of(pids).keys().sorted() {
    (name, descriptors) = read_process(pid) catch e {
      reason = match e {
        io.Error(error) => if error.reason is :missing { "it isn't running" } else { "{error}" }
        fdinfo.Malformed(bad) => "line {bad.line_number} of its fdinfo isn't understood"
      }

      found.warnings.push("left out process {pid}: {reason}")
      continue
    }

    var process = Process { pid, name }
    for descriptor in take descriptors {
      match instances.add(descriptor) {
        none => process.instance_count += 1
        some(holder) => if holder != pid { process.shares_with.push_unique(holder) }
      }
    }

    found.processes.push(process)
  }

  for instance in instances.distinct {
    for entry in instance.entries {
      found.watches.push(Watch { pid: instance.pid, file: entry.file })
    }
  }

  if instances.has_guessed {
    found.warnings.push(
      "the kernel wouldn't say which descriptors share an inotify instance, "
        + "so those with identical watches were counted once"
    )
  }

  found
}

// Returns the process's name, and those of its descriptors that have watches.
fn read_process(pid: Pid) -> (Text, List<Descriptor>) {
  var descriptors = List<Descriptor>()
  for name in io.list_names("/proc/{pid}/fdinfo") {
    fd = parse_fd(name) else fail io.error("/proc/{pid}/fdinfo/{name}", :invalid)

    // A descriptor that has been closed since the listing holds no watches.
    contents = io.read("/proc/{pid}/fdinfo/{fd}") catch io.Error { reason: :missing, .. } {
      continue
    }

    entries = fdinfo.parse(contents)
    if not entries.is_empty() { descriptors.push(Descriptor { pid, fd, entries }) }
  }

  // This comes last, so that a process that ended partway through is noticed.
  name = io.read("/proc/{pid}/comm").utf8_lossy()
  (name.trim_suffix("\n"), descriptors)
}

fn parse_fd(name: Str) -> i32? { i32.of(try name.parse_digits(10)) }
