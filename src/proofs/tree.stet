// Why one path lies in another just when its node does.
part of tree

spec fn Tree.prefix_of(self, at: Int) -> [u8] { with_slash(@path_of(at)) }

proof fn prefix_grows_by_name(tree: Tree, at: Int) {
  require tree.has_real_names(), 0 <= at < tree.nodes.size
  claim if tree.nodes[at].parent is some(parent) {
    tree.prefix_of(at) == tree.prefix_of(parent) + tree.nodes[at].name + ['/']
  }
}

proof fn covered_path_lies_in(tree: Tree, outer: Int, inner: Int) {
  require tree.has_real_names(), 0 <= inner < tree.nodes.size
  decreases inner
  claim if tree.covers(outer, inner) { tree.prefix_of(outer).is_prefix_of(tree.prefix_of(inner)) }

  if tree.nodes[inner].parent is some(parent) {
    prefix_grows_by_name(tree, inner)
    covered_path_lies_in(tree, outer, parent)
  }
}

spec fn ends_in_slash(path: [u8]) -> Bool { path.size > 0 and path[path.size - 1] == '/' }

// A name has no slash, so a prefix that ends in one can't stop partway through the name.
proof fn prefix_stops_between_names(prefix: [u8], folder: [u8], name: [u8]) {
  require ends_in_slash(prefix), every byte in name { byte != '/' }
  require prefix.is_prefix_of(folder + name + ['/'])
  claim prefix.is_prefix_of(folder) or prefix == folder + name + ['/']

  prove (folder + name + ['/'])[prefix.size - 1] == '/'
}

proof fn inner_path_is_covered(tree: Tree, outer: Int, inner: Int) {
  require tree.has_real_names(), 0 <= outer < tree.nodes.size, 0 <= inner < tree.nodes.size
  require tree.prefix_of(outer).is_prefix_of(tree.prefix_of(inner))
  decreases outer + inner
  claim tree.covers(outer, inner)

  prefix_grows_by_name(tree, outer)
  prefix_grows_by_name(tree, inner)
  if tree.nodes[inner].parent is some(parent) {
    prefix_stops_between_names(
      tree.prefix_of(outer),
      tree.prefix_of(parent),
      tree.nodes[inner].name,
    )
    if tree.prefix_of(outer).is_prefix_of(tree.prefix_of(parent)) {
      inner_path_is_covered(tree, outer, parent)
      return
    }

    // The two paths are equal, so they have the same parent and the same name.
    prove tree.prefix_of(outer) == tree.prefix_of(inner)
    prove tree.prefix_of(parent).is_prefix_of(tree.prefix_of(outer))
    inner_path_is_covered(tree, parent, outer)
    prove parent != outer
    if tree.nodes[outer].parent is some(above) {
      prove tree.covers(parent, above)
      prove tree.prefix_of(above).is_prefix_of(tree.prefix_of(inner))
      inner_path_is_covered(tree, above, inner)
      prove above != inner
      prove above == parent
      prove tree.nodes[outer].name == tree.nodes[inner].name
    }
  } else if tree.nodes[outer].parent is some(above) {
    // Only a project folder covers a project folder, and its path isn't longer than its own.
    inner_path_is_covered(tree, above, inner)
  } else {
    prove lies_in(tree.nodes[inner].name, tree.nodes[outer].name)
  }
}
