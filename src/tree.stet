// The project folders: every folder in them, and the files that matter. A node is named by its
// position in `nodes`.
import ./identity { FileId }

// A project folder has no parent, and its name is its whole path.
pub data Node { name: List<u8>, parent: Size?, file: FileId, is_folder: Bool, is_essential: Bool }

pub type Tree { pub readonly nodes: List<Node> = [] }
  // A folder comes before all that's in it.
  claim every at, node in @nodes {
    if node.parent is some(parent) { parent < at }
  }
  // All that's in an essential folder is essential.
  claim every node in @nodes {
    if node.parent is some(parent) and @nodes[parent].is_essential { node.is_essential }
  }

pub fn Tree.new() -> Tree { Tree {} }

// Returns the new node's position.
pub fn Tree.add(edit self, take node: Node) -> Size {
  require if node.parent is some(parent) { parent < @nodes.size }
  claim result == (old @nodes).size and @nodes.size == result + 1 and @nodes[..result] == old @nodes
  claim if (old node).is_essential { @nodes[result].is_essential }

  if node.parent is some(parent) and @nodes[parent].is_essential { node.is_essential = true }
  @nodes.push(node)
  @nodes.size - 1
}

// Whether `inner` is `outer`, or is anywhere beneath it.
pub spec fn Tree.covers(self, outer: Int, inner: Int) -> Bool {
  decreases max(inner, 0)
  claim if result { 0 <= outer <= inner < @nodes.size }

  node = @nodes.get(inner) else return false
  inner == outer or (node.parent is some(parent) and parent < inner and @covers(outer, parent))
}

pub proof fn covering_is_transitive(tree: Tree, outer: Int, middle: Int, inner: Int) {
  decreases max(inner, 0)
  claim if tree.covers(outer, middle) and tree.covers(middle, inner) { tree.covers(outer, inner) }

  if tree.nodes.get(inner)?.parent is some(parent) {
    covering_is_transitive(tree, outer, middle, parent)
  }
}

pub proof fn overlap_means_nesting(tree: Tree, one: Int, other: Int, inner: Int) {
  decreases max(inner, 0)
  claim if tree.covers(one, inner) and tree.covers(other, inner) {
    tree.covers(one, other) or tree.covers(other, one)
  }

  if tree.nodes.get(inner)?.parent is some(parent) {
    overlap_means_nesting(tree, one, other, parent)
  }
}

pub fn Tree.path(self, at: Size) -> List<u8> {
  var below = List<Size>(), top = at
  while @nodes[top].parent is some(parent) {
    below.push(top)
    top = parent
  }

  var path = copy @nodes[top].name
  for step in reverse below {
    if path != "/" { path.push('/') }
    path.extend(@nodes[step].name)
  }

  path
}
