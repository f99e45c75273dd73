// Why one path lies in another just when its node does.
part of tree

spec fn Tree.prefix_of(self, at: Int) -> [u8] { with_slash(@spec_path(at)) }

proof fn inner_path_is_covered(tree: Tree, outer: Int, inner: Int) {
  require tree.has_real_names(), 0 <= outer < tree.nodes.size, 0 <= inner < tree.nodes.size
  require tree.prefix_of(outer).is_prefix_of(tree.prefix_of(inner))
  decreases outer + inner
  claim tree.covers(outer, inner)

  if tree.nodes[inner].parent is some(parent) {
    if tree.prefix_of(outer).is_prefix_of(tree.prefix_of(parent)) {
      inner_path_is_covered(tree, outer, parent)
      return
    }

    // The two paths are equal, so they have the same parent and the same name.
    prove tree.prefix_of(outer) == tree.prefix_of(inner)
    inner_path_is_covered(tree, parent, outer)
    if tree.nodes[outer].parent is some(above) { inner_path_is_covered(tree, above, inner) }
  } else if tree.nodes[outer].parent is some(above) {
    // Only a project folder covers a project folder, and its path isn't longer than its own.
    inner_path_is_covered(tree, above, inner)
  }
}
