// Reads the watches that processes hold from /proc.
import io
import ./fdinfo
import ./identity { FileId }
import ./kernel { Comparison, Kernel }

pub type Pid = Int where 1 <= it <= 0x7fff_ffff

// An inotify instance that several processes hold belongs to the one with the lowest ID. The others
// have that ID in `shares_with`, and leave the instance out of their count.
pub data Process { pid: Pid, name: Text, instance_count: Int = 0, shares_with: List<Pid> = [] }

// One of the watches that the kernel charges for.
pub data Watch {
  pid: Pid,
  number: u32,  // its watch descriptor
  file: FileId,
  handle: List<u8> = [],    // the file's handle, if it has one
  instance: Size = 0,       // a position in its survey's `holders`
  sharers: List<Pid> = [],  // the other processes that hold that instance
  is_new: Bool = false,     // whether it began after the first reading
}

// `holders` has the descriptors that lead to each instance. `warnings` says why anything may be
// missing or miscounted.
pub data Survey {
  processes: List<Process> = [],
  watches: List<Watch> = [],
  holders: List<List<Holder>> = [],
  has_guessed: Bool = false,
  warnings: List<Text> = [],
}

pub data Holder { pid: Pid, thread: i32, fd: i32 }

// An open inotify instance, as one of a process's threads sees it.
data Descriptor { pid: Pid, thread: i32, fd: i32, entries: List<fdinfo.Entry> }

// Has the first descriptor that was seen for each inotify instance.
type Instances { distinct: List<Descriptor> = [], has_guessed: Bool = false }

spec fn was_compared(one: Descriptor, other: Descriptor, answer: Comparison) -> Bool {
  any Kernel.compare(thread, fd, other_thread, other_fd) returned given {
    thread == one.thread
      and fd == one.fd
      and other_thread == other.thread
      and other_fd == other.fd
      and given == answer
  }
}

// Adds the descriptor's instance, or if that's already here, returns its position.
//
// Equal watches don't settle it. Two runs of one tool have them, and are charged twice, while one
// instance may change between two reads. So they only count if the kernel won't say.
fn Instances.add(edit self, take descriptor: Descriptor) -> Size? {
  claim @distinct == if result is none { old @distinct + [old descriptor] } else { old @distinct }
  claim if old @has_guessed { @has_guessed }

  // Unless it owns up to a guess, it goes by the kernel's word alone.
  claim if not @has_guessed {
    match result {
      none => every known in old @distinct { was_compared(known, old descriptor, :different) }
      some(at) =>
        (old @distinct).get(at) is some(known) and was_compared(known, old descriptor, :same)
    }
  }

  var lookalike: Size? = none, is_unsure = false
  for at, known in @distinct {
    match Kernel.compare(known.thread, known.fd, descriptor.thread, descriptor.fd) {
      :same => return at
      :different => {}
      :unknown => {
        is_unsure = true
        if known.entries == descriptor.entries { lookalike = at }
      }
    }
  }

  if is_unsure { @has_guessed = true }
  if lookalike is none { @distinct.push(descriptor) }
  lookalike
}

// Reads each of the processes once, in the order of their IDs. One that can't be read in full is
// left out, with a warning.
pub fn survey(pids: [Pid]) -> Survey {
  var found = Survey {}, instances = Instances {}
  for pid in Set.of(pids).keys().sorted() {
    (name, descriptors) = read_process(pid) catch e {
      reason = match e {
        io.Error(error) => if error.reason is :missing { "it isn't running" } else { "{error}" }
        fdinfo.Malformed(bad) => "line {bad.line_number} of its fdinfo isn't understood"
      }

      found.warnings.push("left out process {pid}: {reason}")
      continue
    }

    var process = Process { pid, name }
    for descriptor in take descriptors {
      holder = Holder { pid, thread: descriptor.thread, fd: descriptor.fd }
      match instances.add(descriptor) {
        none => {
          process.instance_count += 1
          found.holders.push([holder])
        }
        some(at) => {
          owner = instances.distinct[at].pid
          if owner != pid { process.shares_with.push_unique(owner) }
          found.holders[at].push(holder)
        }
      }
    }

    found.processes.push(process)
  }

  for at, instance in instances.distinct {
    pid = instance.pid
    sharers =
      Set.of(found.holders[at].map(holder => holder.pid)).keys().filter(other => other != pid)
    for entry in instance.entries {
      found.watches.push(Watch {
        pid,
        number: entry.number,
        file: entry.file,
        handle: entry.handle,
        instance: at,
        sharers,
      })
    }
  }

  found.has_guessed = instances.has_guessed
  if found.has_guessed {
    found.warnings.push(
      "the kernel wouldn't say which descriptors share an inotify instance, "
        + "so those with identical watches were counted once"
    )
  }

  found
}

// Reads the processes again, and returns the watches that they hold now. The warnings are just
// those that `earlier` didn't have.
//
// While a watch lasts, no other file can get its inode number, so a file that was seen with that
// number between the two readings is the one that's watched. That isn't known of a new watch.
pub fn confirm(earlier: Survey) -> Survey {
  claim if earlier.warnings.is_empty() and result.warnings.is_empty() {
    every survey(_) returned read { read.warnings.is_empty() }
  }

  var later = survey_again(earlier)
  later.warnings.retain(warning => not earlier.warnings.has(warning))

  // Where processes may have passed watches on, those that kept their own are matched first.
  sharing = earlier.sharing_pids().union(later.sharing_pids())
  if not sharing.is_empty() {
    later.watches = mark_new(earlier.watches, later.watches, Set()).sorted_by(watch => watch.is_new)
  }

  later.watches = mark_new(earlier.watches, later.watches, sharing)
  began = later.watches.count(watch => watch.is_new)
  ended = earlier.watches.size - (later.watches.size - began)
  if ended > 0 {
    later.warnings.push(
      "left out {ended.with_noun("watch", "watches")} that didn't last until the folders had been walked"
    )
  }

  if began > 0 {
    later.warnings.push(
      "{began.with_noun("watch", "watches")} began during the run, and had to be left unresolved: "
        + "run again once the tools are idle"
    )
  }

  later
}

// Returns the processes that share an instance with any other.
fn Survey.sharing_pids(self) -> Set<Pid> {
  Set.of(
    @processes
      .filter(process => not process.shares_with.is_empty())
      .flat_map(process => process.shares_with + [process.pid])
  )
}

// One change can spoil a reading, and it then takes two more to agree. This allows for two changes.
const max_readings = 5

// A descriptor that's closed or reused between being read and being compared can make an instance
// count twice, or not at all. But then the descriptors differ from one reading to the next, so this
// reads until two in a row agree on them. Much can happen during the walk, so `earlier` is only
// one of those two if its watches are the same as well, and its instances are still apart.
fn survey_again(earlier: Survey) -> Survey {
  claim if result.warnings.is_empty() {
    every survey(_) returned read { read.warnings.is_empty() }
  }

  are_still_apart = not earlier.has_merged_instances()
  var later = survey(earlier.pids())
  if are_still_apart and later.agrees_with(earlier) and later.watches == earlier.watches {
    return later
  }

  for reading in 2..=max_readings {
    before = later
    later = survey(before.pids())
    later.warnings =
      before.warnings + later.warnings.filter(warning => not before.warnings.has(warning))
    if later.agrees_with(before) { return later }
    if reading == max_readings {
      later.drop_doubtful_repeats(before)
      later.warnings.push(
        "descriptors kept changing as they were read, so some watches may be missing"
      )
    }
  }

  later
}

fn Survey.pids(self) -> List<Pid> { @processes.map(process => process.pid) }

fn Survey.agrees_with(self, other: Survey) -> Bool {
  @holders == other.holders and @has_guessed == other.has_guessed
}

// Whether the kernel now takes two of its instances for one. Asking is much quicker than a reading.
fn Survey.has_merged_instances(self) -> Bool {
  firsts = @holders.map(holders => holders[0])
  for at, one in firsts {
    for other in firsts[..at] {
      if Kernel.compare(other.thread, other.fd, one.thread, one.fd) is :same { return true }
    }
  }

  false
}

// An instance that the reading before didn't have may be another one over again, so it only keeps
// the watches that no other has.
fn Survey.drop_doubtful_repeats(edit self, before: Survey) {
  known = Set.of(before.holders.map(holders => holders[0]))
  is_known = @holders.map(holders => known.has(holders[0]))
  var counted =
    Set.of(@watches.filter(watch => is_known[watch.instance]).map(watch => watch.likeness()))
  @watches.retain(watch => is_known[watch.instance] or counted.add(watch.likeness()))

  instances = Set.of(@watches.map(watch => (watch.pid, watch.instance)))
  for edit process in @processes {
    process.instance_count = instances.count(((pid, _)) => pid == process.pid)
  }
}

// What's the same about a watch, whenever and through whichever descriptor it's read. A new
// instance numbers its watches afresh, so only the handle shows that an inode number was reused.
type Likeness = (u32, FileId, List<u8>)

fn Watch.likeness(self) -> Likeness { (@number, @file, @handle) }

// What a watch is known by from one reading to the next. The processes in `sharing` aren't told
// apart, since a shared instance passes to another when one closes it.
type WatchKey = (Pid?, Likeness)

fn Watch.key(self, sharing: Set<Pid>) -> WatchKey {
  (if sharing.has(@pid) { none } else { some(@pid) }, @likeness())
}

// Returns `later`, with `is_new` set on just those that `earlier` has no match left for.
fn mark_new(earlier: [Watch], later: [Watch], sharing: Set<Pid>) -> List<Watch> {
  claim result.size == later.size
  claim every at, watch in result { watch == Watch { ..later[at], is_new: watch.is_new } }

  // A watch is taken to have lasted just as many times as both readings have it.
  claim every key: WatchKey {
    count_lasting(result, sharing, key)
      == min(count_of(earlier, sharing, key), count_of(later, sharing, key))
  }

  var unmatched = Map<WatchKey, Int>()
  for at, watch in earlier {
    invariant every key: WatchKey {
      (unmatched.get(key) else 0) == count_of(earlier[..at], sharing, key)
    }

    unmatched.increment(watch.key(sharing))
  }

  var marked = List<Watch>()
  for at, watch in later {
    invariant every key: WatchKey {
      count_lasting(marked, sharing, key)
          == min(count_of(earlier, sharing, key), count_of(later[..at], sharing, key))
        and (unmatched.get(key) else 0)
          == count_of(earlier, sharing, key) - count_lasting(marked, sharing, key)
    }

    if edit unmatched.get(watch.key(sharing)) is some(count) and count > 0 {
      count -= 1
      marked.push(Watch { ..watch, is_new: false })
    } else {
      marked.push(Watch { ..watch, is_new: true })
    }
  }

  marked
}

spec fn count_of(watches: [Watch], sharing: Set<Pid>, key: WatchKey) -> Int {
  watches.count(watch => watch.key(sharing) == key)
}

spec fn count_lasting(watches: [Watch], sharing: Set<Pid>, key: WatchKey) -> Int {
  watches.count(watch => watch.key(sharing) == key and not watch.is_new)
}

// Returns the process's name, and those of its descriptors that have watches.
//
// Threads nearly always share one table of descriptors. But the main thread's is empty once it has
// ended, and any thread may have its own.
fn read_process(pid: Pid) -> (Text, List<Descriptor>) {
  var descriptors = List<Descriptor>(), threads_read = List<i32>(), fds_read = Set<i32>()
  for thread in numbers_in("/proc/{pid}/task").sorted_by(thread => thread != pid) {
    answers = threads_read.map(other => Kernel.compare_tables(other, thread))
    if answers.has(:same) { continue }
    may_be_shared = answers.has(:unknown)
    if not may_be_shared { threads_read.push(thread) }

    // A thread that has ended since the listing holds no watches, nor does a closed descriptor.
    folder: Path = "/proc/{pid}/task/{thread}/fdinfo"
    fds = numbers_in(folder) catch io.Error { reason: :missing, .. } { continue }
    for fd in fds {
      if may_be_shared and fds_read.has(fd) { continue }
      contents = io.read("{folder}/{fd}") catch io.Error { reason: :missing, .. } { continue }
      fds_read.add(fd)
      entries = fdinfo.parse(contents)
      if not entries.is_empty() { descriptors.push(Descriptor { pid, thread, fd, entries }) }
    }
  }

  // This comes last, so that a process that ended partway through is noticed.
  name = io.read("/proc/{pid}/comm").utf8_lossy()
  (name.trim_suffix("\n"), descriptors)
}

// Lists a folder of threads or of descriptors.
fn numbers_in(folder: Path) -> List<i32> {
  io.list_names(folder)
    .map(name => parse_number(name) else fail io.error("{folder}/{name}", :invalid))
}

fn parse_number(name: Str) -> i32? { i32.of(try name.parse_digits(10)) }
