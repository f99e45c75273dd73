// A simulated machine that runs the real main. Its /proc is made of ordinary files.
import file_details
import io
import server/scenarios { write_file }
import /src/holdings { Holdings }
import /src/kernel { Comparison, FileHandle, HandleLookup, Kernel }
import /src/layouts { path_of }
import /src/main
import ./output { Proposal, proposal }

// `shared_files` lists the (pid, fd) pairs that all lead to one open file, unless `open_files` says
// where every pair leads. `subvolumes` has the paths at which btrfs subvolumes of mount 40 begin.
// The kernel gives no handle for the paths in `refused`.
pub shared type FakeKernel {
  pub shared_files: List<(i32, i32)> = [],
  pub open_files: Map<(i32, i32), Size>? = none,
  pub has_kcmp: Bool = true,
  pub subvolumes: Map<Text, u64> = Map(),
  pub refused: List<Text> = [],
}

pub FakeKernel is Kernel {
  fn compare(self, pid: i32, fd: i32, other_pid: i32, other_fd: i32) -> Comparison {
    if not @has_kcmp { return :unknown }
    if @open_files is some(files) {
      one = files.get((pid, fd)) else return :unknown
      other = files.get((other_pid, other_fd)) else return :unknown
      return if one == other { :same } else { :different }
    }

    is_same = @shared_files.has((pid, fd)) and @shared_files.has((other_pid, other_fd))
    if is_same { :same } else { :different }
  }

  fn compare_tables(self, _thread: i32, _other_thread: i32) -> Comparison {
    panic("each process here has one thread")
  }

  fn file_handle(self, path: [u8]) -> HandleLookup {
    if @refused.has(path.utf8_lossy()) { return :unknown }
    subvolume = @subvolumes.get(path.utf8_lossy()) else return :unsupported
    :found(FileHandle { mount: 40, kind: 0x4d, bytes: btrfs_handle(0, subvolume) })
  }
}

pub fn btrfs_handle(inode: u64, subvolume: u64) -> List<u8> {
  concat([inode.le_bytes(), subvolume.le_bytes(), [9, 0, 0, 0]])
}

with Kernel = FakeKernel {}

const project_files: List<Text> = [
  "app/build/out.js",
  "app/node_modules/left/index.js",
  "app/node_modules/right/lib/index.js",
  "app/src/main.js",
  "docs/index.md",
]

// Runs `scene` on a machine that has the program and no files.
pub fn with_empty_machine(scene: fn()) { scenarios.run(main.main, autostart: false, scene) }

// Runs `scene` on a machine that has the `project_files`, and the kernel's limit.
pub fn with_machine(scene: fn()) {
  with_empty_machine(() => {
    for path in project_files { write_file(path, "") }
    write_file("/proc/sys/fs/inotify/max_user_watches", "8192\n")
    scene()
  })
}

pub fn watch_line(number: Int, device: Int, inode: Int) -> Text {
  "inotify wd:{number.hex(1)} ino:{inode.hex(1)} sdev:{device.hex(1)} mask:fff ignored_mask:0\n"
}

// Returns the fdinfo of an instance whose watches are on a disk that the machine doesn't have.
pub fn watching_elsewhere(inodes: [Int]) -> Text {
  inodes.map(inode => watch_line(inode, 0x7f0_0001, inode)).join("")
}

// Returns the fdinfo of an instance that watches these paths.
pub fn watching(paths: [Path], first_number: Int = 1) -> Text {
  var lines = ""
  for index, path in paths {
    metadata = file_details.metadata(path, follow: true) else panic("the test made this file")
    (major, minor) = (metadata.device / 256, metadata.device % 256)
    lines.add(watch_line(first_number + index, (major << 20) + minor, metadata.inode))
  }

  lines
}

// Returns the fdinfo line of a watch, with the file handle that ext4 gives. A file that gets a used
// inode number has another `generation`.
pub fn watching_generation(path: Path, number: Int, generation: Int) -> Text {
  watching([path], number).trim_end()
    + " fhandle-bytes:8 fhandle-type:1 f_handle:00000000{generation.hex(8)}\n"
}

// Adds a process whose descriptors, from 3 up, have this fdinfo.
pub fn add_process(pid: Int, name: Str, descriptors: [Text]) {
  write_file("/proc/{pid}/comm", "{name}\n")
  write_file("/proc/{pid}/task/{pid}/fdinfo/0", "pos:\t0\nflags:\t02\n")
  for index, lines in descriptors {
    write_file("/proc/{pid}/task/{pid}/fdinfo/{index + 3}", "pos:\t0\nflags:\t00\n{lines}")
  }
}

// Removes app, and then makes these folders.
pub fn start_afresh(folders: [Path]) {
  io.remove_tree("app")
  for folder in folders { io.make_folders(folder) }
}

// Makes the folders. Process 7 watches each once, in place of whatever it watched before.
pub fn add_watched_folders(folders: [Text]) {
  for folder in folders { io.make_folders(path_of(folder)) }
  add_process(7, "code", [watching(folders.map(path_of))])
}

// An editor watches every folder in app, and a build tool some of them again.
pub fn add_editor_and_builder() {
  modules: List<Path> = [
    "app/node_modules",
    "app/node_modules/left",
    "app/node_modules/right",
    "app/node_modules/right/lib",
  ]
  add_process(7, "code", [watching(modules + ["app", "app/build", "app/src"])])
  add_process(8, "tsc", [
    watching(modules + ["app/src/main.js"]),
    watching(["app/node_modules/right"]),
  ])
}

// Returns the rows that are proposed when all that can be saved of processes 7 and 8 is wanted.
pub fn exclusions(arguments: Str) -> List<Text> { proposal("{arguments} -p 7,8 --target 0").rows }

// Makes a repository with 17 folders, and any others. Process 7 watches each once.
pub fn add_repository(others: [Text] = []) {
  var folders: List<Text> = ["m", "m/node_modules", "m/node_modules/x", "m/node_modules/x/dist"]
  folders.push("m/pkg")
  for name in ["a", "b", "c"] {
    folders += ["", "/dist", "/node_modules", "/src"].map(below => "m/pkg/{name}{below}")
  }

  add_watched_folders(folders + others)
}

// Runs the program with --patterns on that repository, whose sources are essential.
pub fn with_patterns(arguments: Str) -> Proposal {
  proposal("-p 7 --patterns -e 'm/pkg/*/src' m {arguments}")
}

// Gives the machine's processes these descriptors, in place of any that they had.
pub fn install(held: Holdings) {
  Kernel.open_files = held.descriptors
  for folder in holdings.folders { io.make_folders(path_of(folder)) }
  for pid in holdings.pids {
    add_process(pid, "tool", [])
    for fd in holdings.fds {
      path = "/proc/{pid}/task/{pid}/fdinfo/{fd}"
      if held.descriptors.get((pid, fd)) is some(at) {
        lines = held.instances[at].map(
          watch => watching_generation(path_of(watch.folder), watch.number, watch.generation)
        )
        write_file(path, lines.join(""))
      } else {
        io.remove(path_of(path))
      }
    }
  }
}
