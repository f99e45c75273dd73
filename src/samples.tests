// Small generated projects, and slow answers about them that go by their paths alone.
import ./census { Placed }
import ./identity { Device, FileId }
import ./tree { Node, Tree }

type Few = Int where 0 <= it <= 3

// `parent` picks one of the folders so far, or else begins another project. `by_editor` and
// `by_builder` say how many watches each of two processes has here. Just one value of `mark` makes
// it essential, or hardly anything could be excluded.
pub data Sketch { parent: u8, is_file: Bool, by_editor: Few, by_builder: Few, mark: Few = 0 }

// `paths` has each node's path, written out as the node was made, so it doesn't rely on the tree.
pub data Sample { tree: Tree, paths: List<Text>, placed: List<Placed>, marked: List<Size> }

fn file_numbered(inode: Size) -> FileId {
  FileId { device: Device { major: 8, minor: 1 }, inode: u64(inode) }
}

// Builds the tree and its watches, one of which is unresolved.
pub fn Sample.of(sketches: [Sketch]) -> Sample {
  var tree = Tree(), paths = List<Text>(), folders = List<Size>(), marked = List<Size>()
  var placed: List<Placed> = [Placed { pid: 1, file: file_numbered(sketches.size), node: none }]
  for at, sketch in sketches {
    parent: Size? = folders.get(Int(sketch.parent) % (folders.size + 1))
    (file, is_folder) = (file_numbered(at), parent is none or not sketch.is_file)
    name = if parent is none { "/{at}" } else { "{at}" }
    is_essential = sketch.mark == 2
    _ = tree.add(Node { name: name.bytes, parent, file, is_folder, is_essential })
    paths.push(if parent is some(folder) { "{paths[folder]}/{name}" } else { name })
    if is_essential { marked.push(at) }
    if is_folder { folders.push(at) }
    placed.grow_by(sketch.by_editor, Placed { pid: 1, file, node: at })
    placed.grow_by(sketch.by_builder, Placed { pid: 2, file, node: at })
  }

  Sample { tree, paths, placed, marked }
}

pub fn Sample.covers(self, outer: Size, inner: Size) -> Bool {
  "{@paths[inner]}/".starts_with("{@paths[outer]}/")
}

pub fn Sample.watches_beneath(self, folder: Size) -> List<Placed> {
  @placed.filter(watch => watch.node is some(at) and @covers(folder, at))
}
