// Reads the watches that processes hold from /proc.
import io
import ./fdinfo
import ./identity { FileId }

pub type Pid = Int where 1 <= it <= 0x7fff_ffff

pub data Process { pid: Pid, name: Text, instance_count: Int }

// One of the watches that the kernel charges for.
pub data Watch { pid: Pid, file: FileId }

// `warnings` says why anything may be missing.
pub data Survey {
  processes: List<Process> = [],
  watches: List<Watch> = [],
  warnings: List<Text> = [],
}

// An open inotify instance, as one process sees it.
data Descriptor { pid: Pid, fd: i32, entries: List<fdinfo.Entry> }

// Reads each of the processes once, in the order of their IDs. One that can't be read in full is
// left out, with a warning.
pub fn survey(pids: [Pid]) -> Survey {
  var found = Survey {}
  for pid in Set.of(pids).keys().sorted() {
    (name, descriptors) = read_process(pid) catch e {
      reason = match e {
        io.Error(error) => if error.reason is :missing { "it isn't running" } else { "{error}" }
        fdinfo.Malformed(bad) => "line {bad.line_number} of its fdinfo isn't understood"
      }

      found.warnings.push("left out process {pid}: {reason}")
      continue
    }

    found.processes.push(Process { pid, name, instance_count: descriptors.size })
    for descriptor in descriptors {
      for entry in descriptor.entries { found.watches.push(Watch { pid, file: entry.file }) }
    }
  }

  found
}

// Returns the process's name, and those of its descriptors that have watches.
fn read_process(pid: Pid) -> (Text, List<Descriptor>) {
  var descriptors = List<Descriptor>()
  for name in io.list_names("/proc/{pid}/fdinfo") {
    fd = i32.of(name.to_int() else continue) else continue

    // A descriptor that has been closed since the listing holds no watches.
    contents = io.read("/proc/{pid}/fdinfo/{fd}") catch io.Error { reason: :missing, .. } {
      continue
    }

    entries = fdinfo.parse(contents)
    if not entries.is_empty() { descriptors.push(Descriptor { pid, fd, entries }) }
  }

  // This comes last, so that a process that ended partway through is noticed.
  name = io.read("/proc/{pid}/comm").utf8_lossy()
  (name.trim_suffix("\n"), descriptors)
}
