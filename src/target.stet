// How many watches may remain.
import io

// The default leaves some room for processes that weren't looked at.
pub const default_percent = 80

// `allowance` is the kernel's limit for each user, if the target was worked out from that.
pub data Target { watches: Int, allowance: Int? = none }

pub fn Target.from_allowance() -> Target {
  path: Path = "/proc/sys/fs/inotify/max_user_watches"
  number = io.read(path).trim().parse_digits(10) else fail io.error(path, :invalid)
  allowance = Int(u32.of(number) else fail io.error(path, :invalid))
  Target { watches: allowance * default_percent / 100, allowance }
}
