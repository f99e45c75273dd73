// The questions for the kernel that std has no call for. kernel.c asks them, and nothing else.

// It's `unknown` if the kernel wouldn't say, as when it lacks kcmp or a descriptor has closed.
pub type Comparison = same | different | unknown

pub port Kernel {
  // Says whether two descriptors lead to one open file, as they do after a dup or a fork.
  compare(pid: i32, fd: i32, other_pid: i32, other_fd: i32) readonly -> Comparison
}
