// Drawn inotify instances, the descriptors that lead to them, and changes to both.
import random { Rng }

pub const pids: List<i32> = [7, 8, 9]
pub const fds: List<i32> = [3, 4, 5]
pub const folders: List<Text> = ["app/a", "app/b", "app/c"]

// `number` is the watch's number in its instance. Folders that have had one inode number differ in
// their `generation`.
pub data Held { number: Int, folder: Text, generation: Int = 0 }

// `descriptors` has each open (pid, fd), with a position in `instances`, which stays the same
// through every change. An instance with no watches stands for any other kind of file.
pub data Holdings {
  instances: List<List<Held>>,
  descriptors: Map<(i32, i32), Size>,
  next_number: Int = 10,
}

// Separate instances often have some watches that look the same, or all.
pub fn Holdings.draw(edit rng: Rng) -> Holdings {
  var holdings = Holdings { instances: [], descriptors: Map() }
  for _ in 0..3 {
    holdings.instances.push(List.filled_by(rng.between(1, 3), at => Held {
      number: at + 1,
      folder: folders[at],
    }))
  }

  for _ in 0..6 {
    holdings.descriptors[any_descriptor(edit rng)] = Size(rng.below(3))
  }

  holdings
}

fn any_descriptor(edit rng: Rng) -> (i32, i32) { (pids[rng.below(3)], fds[rng.below(3)]) }

// Closes a descriptor, or reuses its number for another file or for an instance that's open.
pub fn Holdings.change_a_descriptor(edit self, edit rng: Rng) {
  open = @descriptors.keys()
  descriptor = rng.choice(open) else return
  match rng.below(3) {
    0 => _ = @descriptors.swap_remove(descriptor)
    1 => @open(descriptor)
    else => @descriptors[descriptor] = @descriptors[open[rng.below(open.size)]]
  }
}

// A watch that begins has a number or a generation that no other has had, so it can always be told
// from them.
pub fn Holdings.change_anything(edit self, edit rng: Rng) {
  at = rng.below(@instances.size)
  match rng.below(6) {
    0 => @change_a_descriptor(edit rng)
    1 => _ = @instances[at].pop()
    2 => @add_a_watch(at, edit rng)
    3 => {
      @open(any_descriptor(edit rng))
      @add_a_watch(@instances.size - 1, edit rng)
    }
    4 => @make_again(folders[rng.below(3)])
    else => if rng.choice(@descriptors.keys()) is some((pid, fd)) {
      // The instance moves to another of the process's descriptors.
      instance = @descriptors.swap_remove((pid, fd)) else panic("it was open")
      @descriptors[(pid, fds[rng.below(3)])] = instance
    }
  }
}

fn Holdings.open(edit self, descriptor: (i32, i32)) {
  @descriptors[descriptor] = @instances.size
  @instances.push([])
}

fn Holdings.add_a_watch(edit self, at: Int, edit rng: Rng) {
  folder = folders[rng.below(3)]
  if @instances[at].any(held => held.folder == folder) { return }
  @instances[at].push(Held { number: @next_number, folder })
  @next_number += 1
}

// The folder is removed and made again, and the watchers restart and number their watches as
// before.
fn Holdings.make_again(edit self, folder: Str) {
  for edit watches in @instances {
    for edit held in watches {
      if held.folder == folder { held.generation = @next_number }
    }
  }

  @next_number += 1
}

// A watch that the kernel charges for. `pid` is the lowest process that holds its instance.
pub data Charge { pid: i32, instance: Int, held: Held }

pub fn Holdings.charges(self) -> List<Charge> {
  var charges = List<Charge>()
  for instance, watches in @instances {
    pid = @holders_of(instance).keys().min() else continue
    for held in watches { charges.push(Charge { pid, instance, held }) }
  }

  charges
}

pub fn Holdings.has(self, charge: Charge) -> Bool {
  @charges().any(other => other.instance == charge.instance and other.held == charge.held)
}

// Whether some instance is held in `later` only by processes that didn't hold it before.
pub fn Holdings.hands_over_an_instance(self, later: Holdings) -> Bool {
  @descriptors.values().any(instance => {
    heirs = later.holders_of(instance)
    not heirs.is_empty() and not heirs.has_any(@holders_of(instance))
  })
}

fn Holdings.holders_of(self, instance: Int) -> Set<i32> {
  Set.of(
    @descriptors.keys()
      .filter(descriptor => @descriptors[descriptor] == instance)
      .map(((pid, _)) => pid)
  )
}
