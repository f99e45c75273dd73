// The project folders: every folder in them, and the files that matter. A node is named by its
// position in `nodes`.
part proofs/tree

import ./identity { FileId }

// An outermost project folder has no parent, and its name is its whole path.
pub data Node {
  name: List<u8>,
  parent: Size?,
  file: FileId,
  is_folder: Bool,
  is_essential: Bool,
  leads_to_project: Bool,       // whether it's a project folder, or is on the way to one
  is_named_link: Bool = false,  // whether an essential or project folder was named through it
}

pub type Tree { pub readonly nodes: List<Node> = [] }
  // A folder comes before all that's in it.
  claim every at, node in @nodes {
    if node.parent is some(parent) { parent < at }
  }
  // All that's in an essential folder is essential.
  claim every node in @nodes {
    if node.parent is some(parent) and @nodes[parent].is_essential { node.is_essential }
  }

pub fn Tree.new() -> Tree { Tree {} }

// Returns the new node's position.
pub fn Tree.add(edit self, take node: Node) -> Size {
  require if node.parent is some(parent) { parent < @nodes.size }
  claim result == (old @nodes).size and @nodes.size == result + 1 and @nodes[..result] == old @nodes

  // It's kept as it was given, and only becomes essential by being in an essential folder.
  claim @nodes[result] == Node {
    ..old node,
    is_essential: (old node).is_essential
      or ((old node).parent is some(parent) and @nodes[parent].is_essential),
  }

  if node.parent is some(parent) and @nodes[parent].is_essential { node.is_essential = true }
  @nodes.push(node)
  @nodes.size - 1
}

// Whether `inner` is `outer`, or is anywhere beneath it.
pub spec fn Tree.covers(self, outer: Int, inner: Int) -> Bool {
  decreases max(inner, 0)
  claim if result { 0 <= outer <= inner < @nodes.size }

  node = @nodes.get(inner) else return false
  inner == outer or (node.parent is some(parent) and parent < inner and @covers(outer, parent))
}

// The outermost project folder that the node is or lies in.
pub spec fn Tree.top_of(self, at: Size) -> Size {
  decreases at
  claim if at < @nodes.size { @covers(result, at) and @nodes[result].parent is none }

  if @nodes.get(at)?.parent is some(parent) and parent < at { @top_of(parent) } else { at }
}

pub fn Tree.project_of(self, at: Size) -> Size {
  require at < @nodes.size
  claim result == @top_of(at)

  var top = at
  while @nodes[top].parent is some(parent) { top = parent }
  top
}

pub proof fn covering_is_transitive(tree: Tree, outer: Int, middle: Int, inner: Int) {
  decreases max(inner, 0)
  claim if tree.covers(outer, middle) and tree.covers(middle, inner) { tree.covers(outer, inner) }

  if tree.nodes.get(inner)?.parent is some(parent) {
    covering_is_transitive(tree, outer, middle, parent)
  }
}

pub proof fn overlap_means_nesting(tree: Tree, one: Int, other: Int, inner: Int) {
  decreases max(inner, 0)
  claim if tree.covers(one, inner) and tree.covers(other, inner) {
    tree.covers(one, other) or tree.covers(other, one)
  }

  if tree.nodes.get(inner)?.parent is some(parent) {
    overlap_means_nesting(tree, one, other, parent)
  }
}

pub proof fn essential_all_the_way_down(tree: Tree, outer: Int, inner: Int) {
  decreases max(inner, 0)
  claim if tree.covers(outer, inner) and tree.nodes[outer].is_essential {
    tree.nodes[inner].is_essential
  }

  if tree.nodes.get(inner)?.parent is some(parent) {
    essential_all_the_way_down(tree, outer, parent)
  }
}

// A folder's path, with the slash that comes before the names in it.
spec fn with_slash(path: [u8]) -> [u8] {
  if path == "/" { path } else { path + ['/'] }
}

// What `path` has to return: the parent's path, then a slash, and then the node's own name.
pub spec fn Tree.spec_path(self, at: Int) -> [u8] {
  decreases max(at, 0)

  node = @nodes.get(at) else return []
  if node.parent is some(parent) and parent < at {
    with_slash(@spec_path(parent)) + node.name
  } else {
    node.name
  }
}

pub fn Tree.path(self, at: Size) -> List<u8> {
  require at < @nodes.size
  claim result == @spec_path(at)

  var below = List<Size>(), top = at
  while @nodes[top].parent is some(parent) {
    invariant top < @nodes.size and (below + [top])[0] == at
    invariant every i, step in below {
      step < @nodes.size and @nodes[step].parent == (below + [top])[i + 1]
    }

    below.push(top)
    top = parent
  }

  var path = copy @nodes[top].name
  for i, step in reverse below {
    invariant path == @spec_path((below + [top])[i])

    if path != "/" { path.push('/') }
    path.extend(@nodes[step].name)
  }

  path
}

// Whether a person who reads the two paths would say that `inner` is `outer`, or lies in it.
pub spec fn lies_in(inner: [u8], outer: [u8]) -> Bool {
  with_slash(outer).is_prefix_of(with_slash(inner))
}

// Whether the names are ones that a disk could have. None below a project folder is empty, has a
// slash or comes twice in one folder, and no project folder lies in another.
pub spec fn Tree.has_real_names(self) -> Bool {
  (every node in @nodes {
    if node.parent is not none {
      node.name.size > 0 and every byte in node.name { byte != '/' }
    }
  })
    and every i, one in @nodes {
      every j, other in @nodes {
        if i != j and one.parent == other.parent {
          if one.parent is none {
            not lies_in(one.name, other.name)
          } else {
            one.name != other.name
          }
        }
      }
    }
}

// So what's proved about positions in the tree is true of the paths that are printed.
pub proof fn paths_show_nesting(tree: Tree, outer: Int, inner: Int) {
  require tree.has_real_names(), 0 <= outer < tree.nodes.size, 0 <= inner < tree.nodes.size
  claim lies_in(tree.spec_path(inner), tree.spec_path(outer)) == tree.covers(outer, inner)

  if lies_in(tree.spec_path(inner), tree.spec_path(outer)) {
    inner_path_is_covered(tree, outer, inner)
  }
}
