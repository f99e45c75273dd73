// The project folders: every folder in them, and the files that matter. A node is named by its
// position in `nodes`.
import ./identity { FileId }

// A project folder has no parent, and its name is its whole path.
pub data Node { name: List<u8>, parent: Size?, file: FileId, is_folder: Bool, is_essential: Bool }

pub type Tree { pub readonly nodes: List<Node> = [] }
  // A folder comes before all that's in it.
  claim every at, node in @nodes {
    if node.parent is some(parent) { parent < at }
  }
  // All that's in an essential folder is essential.
  claim every node in @nodes {
    if node.parent is some(parent) and @nodes[parent].is_essential { node.is_essential }
  }

pub fn Tree.new() -> Tree { Tree {} }

// Returns the new node's position.
pub fn Tree.add(edit self, take node: Node) -> Size {
  require if node.parent is some(parent) { parent < @nodes.size }
  claim result == (old @nodes).size and @nodes.size == result + 1 and @nodes[..result] == old @nodes

  // It's kept as it was given, and only becomes essential by being in an essential folder.
  claim @nodes[result] == Node {
    ..old node,
    is_essential: (old node).is_essential
      or ((old node).parent is some(parent) and @nodes[parent].is_essential),
  }

  if node.parent is some(parent) and @nodes[parent].is_essential { node.is_essential = true }
  @nodes.push(node)
  @nodes.size - 1
}

// Whether `inner` is `outer`, or is anywhere beneath it.
pub spec fn Tree.covers(self, outer: Int, inner: Int) -> Bool {
  decreases max(inner, 0)
  claim if result { 0 <= outer <= inner < @nodes.size }

  node = @nodes.get(inner) else return false
  inner == outer or (node.parent is some(parent) and parent < inner and @covers(outer, parent))
}

pub proof fn covering_is_transitive(tree: Tree, outer: Int, middle: Int, inner: Int) {
  decreases max(inner, 0)
  claim if tree.covers(outer, middle) and tree.covers(middle, inner) { tree.covers(outer, inner) }

  if tree.nodes.get(inner)?.parent is some(parent) {
    covering_is_transitive(tree, outer, middle, parent)
  }
}

pub proof fn overlap_means_nesting(tree: Tree, one: Int, other: Int, inner: Int) {
  decreases max(inner, 0)
  claim if tree.covers(one, inner) and tree.covers(other, inner) {
    tree.covers(one, other) or tree.covers(other, one)
  }

  if tree.nodes.get(inner)?.parent is some(parent) {
    overlap_means_nesting(tree, one, other, parent)
  }
}

// A folder's path, with the slash that comes before the names in it.
spec fn with_slash(path: [u8]) -> [u8] {
  if path == "/" { path } else { path + ['/'] }
}

// A node's path is its parent's, then a slash, and then its own name.
pub spec fn Tree.path_of(self, at: Int) -> [u8] {
  decreases max(at, 0)

  node = @nodes.get(at) else return []
  if node.parent is some(parent) and parent < at {
    with_slash(@path_of(parent)) + node.name
  } else {
    node.name
  }
}

pub fn Tree.path(self, at: Size) -> List<u8> {
  require at < @nodes.size
  claim result == @path_of(at)

  var below = List<Size>(), top = at
  while @nodes[top].parent is some(parent) {
    invariant top < @nodes.size and (below + [top])[0] == at
    invariant every i, step in below {
      step < @nodes.size and @nodes[step].parent == (below + [top])[i + 1]
    }

    below.push(top)
    top = parent
  }

  var path = copy @nodes[top].name
  for i, step in reverse below {
    invariant path == @path_of((below + [top])[i])

    if path != "/" { path.push('/') }
    path.extend(@nodes[step].name)
  }

  path
}
