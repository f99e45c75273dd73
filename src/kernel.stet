// The questions for the kernel that std has no call for. kernel.c asks them, and nothing else.

// It's `unknown` if the kernel wouldn't say, as when it lacks kcmp, a descriptor has closed or a
// thread has ended.
pub type Comparison = same | different | unknown

// What name_to_handle_at returns. `mount` is an ID in /proc/self/mountinfo.
pub data FileHandle { mount: i32, kind: u32, bytes: List<u8> }

// It's `unsupported` if the file system has no handles, and `unknown` if the kernel wouldn't say,
// as when the call is forbidden or the file can't be reached.
pub type HandleLookup = found(FileHandle) | unsupported | unknown

pub port Kernel {
  // Says whether two descriptors lead to one open file, as they do after a dup or a fork.
  compare(thread: i32, fd: i32, other_thread: i32, other_fd: i32) readonly -> Comparison

  // Says whether two threads have one table of descriptors.
  compare_tables(thread: i32, other_thread: i32) readonly -> Comparison

  file_handle(path: [u8]) readonly -> HandleLookup
    require not path.has(0)
}
