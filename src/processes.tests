// Draws a history of opens, dups, forks and closes, and compares the survey with what the kernel
// would charge for it.
import system { FakeDisk }
import ./kernel { FileHandle }

// With so few inodes to watch, separate instances are often identical.
type Inodes = Int where 0 <= it <= 2

// `by` picks one of the processes, and `which` one of its descriptors.
type Step =
  | open(by: u8, watching: Inodes)
  | dup(by: u8, which: u8)
  | close(by: u8, which: u8)
  | fork(by: u8)

// Process IDs wrap around, so a child's may be lower than its parent's.
const pids: List<Pid> = [50, 7, 300, 12, 9]

// `tables` has each process's descriptors, and the instance that each leads to. An instance watches
// the inodes from 1 to its number in `sizes`. The kernel won't compare those of `secretive`.
shared type Machine {
  tables: Map<Pid, Map<Int, Size>> = Map.of_pairs([(pids[0], Map())]),
  sizes: List<Inodes> = [],
  secretive: List<Pid> = [],
}

Machine is Kernel {
  fn compare(self, pid: i32, fd: i32, other_pid: i32, other_fd: i32) -> Comparison {
    if @secretive.has(Pid(pid)) or @secretive.has(Pid(other_pid)) { return :unknown }
    is_same = @tables[Pid(pid)][Int(fd)] == @tables[Pid(other_pid)][Int(other_fd)]
    if is_same { :same } else { :different }
  }

  fn file_handle(self, _path: [u8]) -> FileHandle? { none }
}

with Fs, Disk, FileInfo, FileControl = FakeDisk.new(), Kernel = Machine {}

fn pick<T: Copy>(choices: [T], number: u8) -> T? { choices.get(Int(number) % max(choices.size, 1)) }

// Takes the steps, writes /proc, and returns the processes' IDs.
fn play(steps: [Step]) -> List<Pid> {
  var tables = Kernel.tables, sizes = List<Inodes>()
  for at, step in steps.first_items(24) {
    (:open(by, _) | :dup(by, _) | :close(by, _) | :fork(by)) = step
    pid = pids[Int(by) % tables.size]
    var table = copy tables[pid]
    match step {
      :open(_, size) => {
        table[at] = sizes.size
        sizes.push(size)
      }
      :dup(_, which) => if pick(table.values(), which) is some(instance) { table[at] = instance }
      :close(_, which) => if pick(table.keys(), which) is some(fd) { _ = table.swap_remove(fd) }
      :fork(_) => if pids.get(tables.size) is some(child) { tables[child] = table }
    }

    tables[pid] = table
  }

  for pid, table in tables {
    Fs.write_file("/proc/{pid}/comm", "tool\n")
    Fs.write_file("/proc/{pid}/fdinfo/99", "pos:\t0\n")
    for fd, instance in table {
      lines =
        inodes_to(sizes[instance]).map(inode => "inotify wd:{inode} ino:{inode} sdev:1 mask:2\n")
      Fs.write_file("/proc/{pid}/fdinfo/{fd}", lines.join(""))
    }
  }

  Kernel.tables = tables
  Kernel.sizes = sizes
  tables.keys()
}

fn inodes_to(size: Inodes) -> List<Int> { List.filled_by(size, at => at + 1) }

// Returns the given processes that hold each instance that has watches, lowest first.
fn holders_among(given: [Pid]) -> Map<Size, List<Pid>> {
  var holders = Map<Size, List<Pid>>()
  for pid in given.sorted() {
    for _, instance in Kernel.tables[pid] {
      if Kernel.sizes[instance] > 0 { holders.get_or_insert(instance, []).push_unique(pid) }
    }
  }

  holders
}

fn charged_for(given: [Pid]) -> List<(Pid, Int)> {
  holders_among(given)
    .entry_list()
    .flat_map(held => inodes_to(Kernel.sizes[held.key]).map(inode => (held.value[0], inode)))
    .sorted()
}

fn Survey.counted(self) -> List<(Pid, Int)> {
  @watches.map(watch => (watch.pid, Int(watch.file.inode))).sorted()
}

test "each instance is counted once, under the lowest process given" (
  steps: List<Step>,
  picks: List<u8>,
) {
  running = play(steps)
  for given in [running, picks.filter_map(number => pick(running, number))] {
    found = survey(given)
    expect found.counted() == charged_for(given) and found.warnings.is_empty()
    expect found.processes.map(process => process.pid) == Set.of(given).keys().sorted()
    for process in found.processes {
      held = holders_among(given).values().filter(holders => holders.has(process.pid))
      owners = held.map(holders => holders[0])
      expect process.instance_count == owners.count(owner => owner == process.pid)
      expect process.shares_with.sorted()
        == Set.of(owners.filter(owner => owner != process.pid)).keys().sorted()
    }
  }
}

test "with no comparisons, identical instances are counted once" (steps: List<Step>) {
  running = play(steps)
  Kernel.secretive = running
  found = survey(running)
  sizes = holders_among(running).keys().map(instance => Kernel.sizes[instance])
  expect found.watches.size == Set.of(sizes).keys().sum()

  descriptors = running.flat_map(pid => Kernel.tables[pid].values())
  has_a_pair = descriptors.count(instance => Kernel.sizes[instance] > 0) > 1
  expect found.warnings.size == Int(has_a_pair)
}

test "with only some comparisons, a wrong count has a warning" (steps: List<Step>, which: u8) {
  running = play(steps)
  Kernel.secretive = [pick(running, which) else panic("the first process is always there")]
  found = survey(running)
  expect found.counted() == charged_for(running) or found.warnings.size == 1

  // A guess may merge two instances, but never loses a file or counts a watch twice.
  charged = charged_for(running).map(((_, inode)) => inode)
  for inode in 1..=2 {
    counted = found.watches.count(watch => Int(watch.file.inode) == inode)
    expect Int(charged.has(inode)) <= counted <= charged.count(each => each == inode)
  }
}
