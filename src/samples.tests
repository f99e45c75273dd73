// Small generated projects, and slow answers about them that go by their paths alone.
import ./census { Placed }
import ./identity { Device, FileId }
import ./processes { Watch }
import ./tree { Node, Tree }

type Few = Int where 0 <= it <= 3

// `parent` picks one of the folders so far, or else begins another project. `by_editor` and
// `by_builder` say how many watches each of two processes has here. Just one value of `mark` makes
// it essential, and one of `role` a project folder, or hardly anything could be excluded. `same_as`
// picks an earlier node, and if both are files or both are folders, this is another name for it, as
// by a hard link or a bind mount.
pub data Sketch {
  parent: u8,
  is_file: Bool,
  by_editor: Few,
  by_builder: Few,
  mark: Few = 0,
  role: Few = 0,
  same_as: u8? = none,
}

// `paths` has each node's path, written out as the node was made, so it doesn't rely on the tree.
pub data Sample {
  tree: Tree = Tree(),
  paths: List<Text> = [],
  marked: List<Size> = [],
  projects: List<Size> = [],
  placed: List<Placed> = [],
}

fn file_numbered(inode: Size) -> FileId {
  FileId { device: Device { major: 8, minor: 1 }, inode: u64(inode) }
}

// Builds the tree and its watches, one of which is unresolved.
pub fn Sample.of(sketches: [Sketch]) -> Sample {
  var sample = Sample {}, folders = List<Size>()
  var watches: List<Watch> = [Watch { pid: 1, number: 1, file: file_numbered(sketches.size) }]
  for at, sketch in sketches {
    parent: Size? = folders.get(Int(sketch.parent) % (folders.size + 1))
    is_folder = parent is none or not sketch.is_file
    original = sketch.same_as.map(pick => Int(pick) % (at + 1)) else at
    file = match sample.tree.nodes.get(original) {
      some(node) if node.is_folder == is_folder => node.file
      else => file_numbered(at)
    }

    name = if parent is none { "/{at}" } else { "{at}" }
    is_essential = sketch.mark == 2
    leads_to_project = parent is none or (is_folder and sketch.role == 2)
    _ = sample.tree.add(Node {
      name: name.bytes,
      parent,
      file,
      is_folder,
      is_essential,
      leads_to_project,
    })

    sample.paths.push(if parent is some(folder) { "{sample.paths[folder]}/{name}" } else { name })
    if is_essential { sample.marked.push(at) }
    if leads_to_project { sample.projects.push(at) }
    if is_folder { folders.push(at) }
    watches.grow_by(sketch.by_editor, Watch { pid: 1, number: 1, file })
    watches.grow_by(sketch.by_builder, Watch { pid: 2, number: 1, file })
  }

  sample.placed = census.place(watches, sample.tree.nodes, Set())
  sample
}

pub fn Sample.is_essential(self, at: Size) -> Bool { @marked.any(marked => @covers(marked, at)) }

pub fn Sample.names_of(self, file: FileId) -> List<Size> {
  List.filled_by(@paths.size, at => Size(at)).filter(at => @tree.nodes[at].file == file)
}

pub fn Sample.covers(self, outer: Size, inner: Size) -> Bool {
  "{@paths[inner]}/".starts_with("{@paths[outer]}/")
}

pub fn Sample.watches_beneath(self, folder: Size) -> List<Placed> {
  @placed.filter(watch => watch.node is some(at) and @covers(folder, at))
}
