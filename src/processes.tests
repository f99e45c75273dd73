// Draws a history of opens, dups, forks, closes and threads, and compares the survey with what the
// kernel would charge for it.
import system { FakeDisk }
import ./kernel { HandleLookup }

// With so few inodes to watch, separate instances are often identical.
type Inodes = Int where 0 <= it <= 2

// `by` picks one of the threads, and `which` one of its descriptors.
type Step =
  | open(by: u8, watching: Inodes)
  | dup(by: u8, which: u8)
  | close(by: u8, which: u8)
  | fork(by: u8)
  | start_thread(by: u8, has_own_table: Bool)
  | end_thread(by: u8)

// Process IDs wrap around, so a child's may be lower than its parent's.
const pids: List<Pid> = [50, 7, 300, 12, 9]

// `table` is a position in the machine's `tables`. A main thread's ID is its process's.
data Thread { pid: Pid, table: Size }

// A table has descriptors, and the instance that each leads to. An instance watches the inodes from
// 1 to its number in `sizes`. The kernel won't compare the threads of `secretive`.
shared type Machine {
  threads: Map<Pid, Thread> = Map.of_pairs([(pids[0], Thread { pid: pids[0], table: 0 })]),
  tables: List<Map<Int, Size>> = [Map()],
  sizes: List<Inodes> = [],
  secretive: List<Pid> = [],
}

Machine is Kernel {
  fn compare(self, id: i32, fd: i32, other_id: i32, other_fd: i32) -> Comparison {
    (one, other) = (@threads[Pid(id)], @threads[Pid(other_id)])
    if @secretive.has(one.pid) or @secretive.has(other.pid) { return :unknown }
    is_same = @tables[one.table][Int(fd)] == @tables[other.table][Int(other_fd)]
    if is_same { :same } else { :different }
  }

  fn compare_tables(self, id: i32, other_id: i32) -> Comparison {
    (one, other) = (@threads.get(Pid(id)), @threads.get(Pid(other_id)))
    if @secretive.has(one?.pid else Pid(id)) { return :unknown }
    if one?.table == other?.table { :same } else { :different }
  }

  fn file_handle(self, _path: [u8]) -> HandleLookup { :unsupported }
}

with Fs, Disk, FileInfo, FileControl = FakeDisk.new(), Kernel = Machine {}

fn pick<T: Copy>(choices: [T], number: u8) -> T? { choices.get(Int(number) % max(choices.size, 1)) }

// Takes the steps, writes /proc, and returns the processes' IDs.
fn play(steps: [Step]) -> List<Pid> {
  var threads = Kernel.threads, tables = Kernel.tables, sizes = List<Inodes>()
  var running: List<Pid> = [pids[0]]
  for at, step in steps.first_items(24) {
    (:open(by, _)
      | :dup(by, _)
      | :close(by, _)
      | :fork(by)
      | :start_thread(by, _)
      | :end_thread(by)) = step
    id = pick(threads.keys(), by) else panic("a process's last thread never ends")
    thread = threads[id]
    var table = copy tables[thread.table]
    match step {
      :open(_, size) => {
        table[at] = sizes.size
        sizes.push(size)
      }
      :dup(_, which) => if pick(table.values(), which) is some(instance) { table[at] = instance }
      :close(_, which) => if pick(table.keys(), which) is some(fd) { _ = table.swap_remove(fd) }
      :fork(_) => if pids.get(running.size) is some(child) {
        running.push(child)
        threads[child] = Thread { pid: child, table: tables.size }
        tables.push(table)
      }
      :start_thread(_, has_own_table) => {
        threads[100 + at] = if has_own_table {
          Thread { ..thread, table: tables.size }
        } else {
          thread
        }

        tables.push(table)
      }
      :end_thread(_) => if threads.count((_, other) => other.pid == thread.pid) > 1 {
        _ = threads.swap_remove(id)
      }
    }

    tables[thread.table] = table
  }

  Kernel.threads = threads
  Kernel.tables = tables
  Kernel.sizes = sizes
  write_proc(running)
  running
}

fn write_proc(running: [Pid]) {
  // A main thread that has ended is still listed, with no descriptors.
  for pid in running {
    Fs.write_file("/proc/{pid}/comm", "tool\n")
    io.make_folders("/proc/{pid}/task/{pid}/fdinfo")
  }

  for id, thread in Kernel.threads {
    folder = "/proc/{thread.pid}/task/{id}/fdinfo"
    Fs.write_file("{folder}/99", "pos:\t0\n")
    for fd, instance in Kernel.tables[thread.table] {
      lines = inodes_to(Kernel.sizes[instance])
        .map(inode => "inotify wd:{inode} ino:{inode} sdev:1 mask:2\n")
      Fs.write_file("{folder}/{fd}", lines.join(""))
    }
  }
}

// Returns the instance of each descriptor that any of the process's threads has.
fn held_by(pid: Pid) -> List<Size> {
  descriptors = Kernel.threads.values()
    .filter(thread => thread.pid == pid)
    .flat_map(thread => Kernel.tables[thread.table].map((fd, instance) => (fd, instance)))
  Set.of(descriptors).keys().map(((_, instance)) => instance)
}

fn inodes_to(size: Inodes) -> List<Int> { List.filled_by(size, at => at + 1) }

// Returns the given processes that hold each instance that has watches, lowest first.
fn holders_among(given: [Pid]) -> Map<Size, List<Pid>> {
  var holders = Map<Size, List<Pid>>()
  for pid in given.sorted() {
    for instance in held_by(pid) {
      if Kernel.sizes[instance] > 0 { holders.get_or_insert(instance, []).push_unique(pid) }
    }
  }

  holders
}

fn charged_for(given: [Pid]) -> List<(Pid, Int)> {
  holders_among(given)
    .entry_list()
    .flat_map(held => inodes_to(Kernel.sizes[held.key]).map(inode => (held.value[0], inode)))
    .sorted()
}

fn Survey.counted(self) -> List<(Pid, Int)> {
  @watches.map(watch => (watch.pid, Int(watch.file.inode))).sorted()
}

test "each instance is counted once, under the lowest process given" (
  steps: List<Step>,
  picks: List<u8>,
) {
  running = play(steps)
  for given in [running, picks.filter_map(number => pick(running, number))] {
    found = survey(given)
    expect found.counted() == charged_for(given) and found.warnings.is_empty()
    expect found.processes.map(process => process.pid) == Set.of(given).keys().sorted()
    expect Set.of(found.watches.map(watch => [watch.pid] + watch.sharers))
      == Set.of(holders_among(given).values())
    for process in found.processes {
      held = holders_among(given).values().filter(holders => holders.has(process.pid))
      owners = held.map(holders => holders[0])
      expect process.instance_count == owners.count(owner => owner == process.pid)
      expect process.shares_with.sorted()
        == Set.of(owners.filter(owner => owner != process.pid)).keys().sorted()
    }
  }
}

test "two threads' own tables may have different instances at one number" {
  running = play([:start_thread(0, true), :open(0, 1), :open(1, 2)])
  Kernel.tables[1] = Map.of_pairs([(1, 1)])
  io.remove_tree("/proc/50")
  write_proc(running)
  expect survey(running).counted() == [(50, 1), (50, 1), (50, 2)]
}

test "with no comparisons, identical instances are counted once" (steps: List<Step>) {
  running = play(steps)
  Kernel.secretive = running
  found = survey(running)
  sizes = holders_among(running).keys().map(instance => Kernel.sizes[instance])
  expect found.watches.size == Set.of(sizes).keys().sum()

  descriptors = running.flat_map(pid => held_by(pid))
  has_a_pair = descriptors.count(instance => Kernel.sizes[instance] > 0) > 1
  expect found.warnings.size == Int(has_a_pair)
}

test "with only some comparisons, a wrong count has a warning" (steps: List<Step>, which: u8) {
  running = play(steps)
  Kernel.secretive = [pick(running, which) else panic("the first process is always there")]
  found = survey(running)
  expect found.counted() == charged_for(running) or found.warnings.size == 1

  // A guess may merge two instances, but never loses a file or counts a watch twice.
  charged = charged_for(running).map(((_, inode)) => inode)
  for inode in 1..=2 {
    counted = found.watches.count(watch => Int(watch.file.inode) == inode)
    expect Int(charged.has(inode)) <= counted <= charged.count(each => each == inode)
  }
}
