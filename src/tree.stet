// The project folders: every folder in them, and the files that matter. A node is named by its
// position in `nodes`.
import ./identity { FileId }

// A project folder has no parent, and its name is its whole path.
pub data Node { name: List<u8>, parent: Size?, file: FileId, is_folder: Bool, is_essential: Bool }

pub type Tree { pub readonly nodes: List<Node> = [] }
  // A folder comes before all that's in it.
  claim every at, node in @nodes {
    if node.parent is some(parent) { parent < at }
  }
  // All that's in an essential folder is essential.
  claim every node in @nodes {
    if node.parent is some(parent) and @nodes[parent].is_essential { node.is_essential }
  }

pub fn Tree.new() -> Tree { Tree {} }

// Returns the new node's position.
pub fn Tree.add(edit self, take node: Node) -> Size {
  require if node.parent is some(parent) { parent < @nodes.size }

  if node.parent is some(parent) and @nodes[parent].is_essential { node.is_essential = true }
  @nodes.push(node)
  @nodes.size - 1
}

pub fn Tree.path(self, at: Size) -> List<u8> {
  var below = List<Size>(), top = at
  while @nodes[top].parent is some(parent) {
    below.push(top)
    top = parent
  }

  var path = copy @nodes[top].name
  for step in reverse below {
    if path != "/" { path.push('/') }
    path.extend(@nodes[step].name)
  }

  path
}
