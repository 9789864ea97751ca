// Finds which nodes can reach which roots, by a breadth-first search that's proved to miss none.
import ./network { LinkId, Network, Node, Route, too_slow }

// The number of a node's tree, if it can't reach any root.
pub const no_tree = -1

// A node's tree is numbered by its root's position. Unless the node is that root, `link` leads to
// its parent, which the search found sooner.
pub data Place { tree: Int = no_tree, order: Size = 0, parent: Node = 0, link: LinkId = 0 }

pub data Forest { roots: List<Node>, is_blocked: List<Bool>, places: List<Place> }

// Each node's links.
pub fn links_by_node(network: Network) -> List<List<LinkId>> {
  claim lists_links(result, network, network.links.size)

  var links_at = List.filled(network.names.size, List<LinkId>())
  for id, link in network.links {
    links_at[link.a].push(id)
    links_at[link.b].push(id)
  }

  links_at
}

// Puts each node in the tree of the last root that it can reach without a blocked link.
pub fn Forest.grow(
  network: Network,
  links_at: [List<LinkId>],
  take roots: List<Node>,
  take is_blocked: List<Bool>,
) -> Forest {
  proved require lists_links(links_at, network, network.links.size)
  proved require is_blocked.size == network.links.size
  proved require every root in roots { root < network.names.size }
  claim never panics
  claim terminates
  claim result.roots == old roots and result.is_blocked == old is_blocked and result.spans(network)

  var forest = Forest { roots, is_blocked, places: List.filled(network.names.size, Place {}) }
  for tree in reverse 0..forest.roots.size {
    invariant every place in forest.places { place.tree == no_tree or place.tree >= tree }

    if forest.tree_of(forest.roots[tree]) == no_tree { forest.add_tree(network, links_at, tree) }
  }

  forest
}

fn Forest.add_tree(edit self, network: Network, links_at: [List<LinkId>], tree: Size) {
  proved require lists_links(links_at, network, network.links.size)
  proved require @is_sound(network) and @is_closed(network)
  proved require tree < @roots.size and @tree_of(@roots[tree]) == no_tree
  proved require every place in @places { place.tree != tree }
  claim never panics
  claim terminates
  claim @extends(old self, tree) and @tree_of(@roots[tree]) == tree
  claim @is_sound(network) and @is_closed(network)

  var found: List<Node> = [@roots[tree]], done = 0
  @places[@roots[tree]] = Place { tree }
  while done < found.size {
    invariant 0 <= done <= found.size and @is_growing(network, old self, tree, found)

    // The neighbors of each node that's done have been found.
    invariant every at in 0..done {
      every id in links_at[found[at]] { @is_inside(network, id, tree) }
    }

    decreases found.size - done + @places.count(place => place.tree == no_tree)

    node = found[done]
    spec work = found.size + @places.count(place => place.tree == no_tree)
    for position, id in links_at[node] {
      invariant done < found.size and found[done] == node
      invariant @is_growing(network, old self, tree, found)

      invariant every at in 0..position { @is_inside(network, links_at[node][at], tree) }
      invariant work == found.size + @places.count(place => place.tree == no_tree)

      link = network.links[id]
      next = if link.a == node { link.b } else { link.a }
      if not @is_blocked[id] and @tree_of(next) == no_tree {
        @places[next] = Place { tree, order: found.size, parent: node, link: id }
        found.push(next)
      }
    }

    done += 1
  }
}

pub fn Forest.tree_of(self, node: Node) -> Int {
  require node < @places.size

  @places[node].tree
}

// The route from a node to its root.
pub fn Forest.climb(self, network: Network, start: Node) -> Route {
  proved require @is_sound(network) and start < @places.size and @tree_of(start) != no_tree
  claim never panics except [too_slow]
  claim terminates
  claim network.leads(result, start, @roots[@tree_of(start)]) and has_no_repeats(result.links)
  claim every id in result.links {
    not @is_blocked[id] and @is_inside(network, id, @tree_of(start))
  }

  tree = @tree_of(start)
  var route = Route.at(start), node = start
  while node != @roots[tree] {
    invariant node < @places.size and @tree_of(node) == tree
    invariant network.leads(route, start, node) and has_no_repeats(route.links)
    invariant every id in route.links {
      link = network.links[id]
      not @is_blocked[id]
        and @is_inside(network, id, tree)
        and max(@places[link.a].order, @places[link.b].order) > @places[node].order
    }

    decreases @places[node].order

    place = @places[node]
    route.add_hop(network, place.link, place.parent)
    node = place.parent
  }

  route
}

pub spec fn has_no_repeats(links: [LinkId]) -> Bool {
  every at, id in links {
    every earlier in 0..at { links[earlier] != id }
  }
}

// Whether the lists have the first `count` links, each under its two ends and nowhere else.
pub spec fn lists_links(links_at: [List<LinkId>], network: Network, count: Int) -> Bool {
  links_at.size == network.names.size
    and (every id, link in network.links {
      id >= count or (links_at[link.a].has(id) and links_at[link.b].has(id))
    })
    and every node, ids in links_at {
      every id in ids {
        id < network.links.size and (network.links[id].a == node or network.links[id].b == node)
      }
    }
}

pub spec fn Forest.spans(self, network: Network) -> Bool {
  @is_sound(network) and @is_closed(network) and every at, root in @roots { @tree_of(root) >= at }
}

// Each node that's in a tree has a way to its root.
pub spec fn Forest.is_sound(self, network: Network) -> Bool {
  @places.size == network.names.size
    and @is_blocked.size == network.links.size
    and (every root in @roots { root < @places.size })
    and every node, place in @places {
      no_tree <= place.tree < @roots.size
        and (place.tree == no_tree or node == @roots[place.tree] or @has_parent(network, node))
    }
}

spec fn Forest.has_parent(self, network: Network, node: Int) -> Bool {
  if not 0 <= node < @places.size { return false }
  Place { tree, order, parent, link } = @places[node]
  link < min(network.links.size, @is_blocked.size)
    and not @is_blocked[link]
    and network.links[link].joins(Node(node), parent)
    and parent < @places.size
    and @places[parent].tree == tree
    and @places[parent].order < order
}

// Only a blocked link can lead out of a tree.
pub spec fn Forest.is_closed(self, network: Network) -> Bool {
  @places.size == network.names.size
    and @is_blocked.size == network.links.size
    and every id, link in network.links { @is_blocked[id] or @tree_of(link.a) == @tree_of(link.b) }
}

// Whether the link is blocked, or else has both ends in this tree.
pub spec fn Forest.is_inside(self, network: Network, id: LinkId, tree: Int) -> Bool {
  @places.size == network.names.size
    and id < min(network.links.size, @is_blocked.size)
    and (@is_blocked[id]
      or (@tree_of(network.links[id].a) == tree and @tree_of(network.links[id].b) == tree))
}

// The only change is that some nodes that had no tree are now in this one.
spec fn Forest.extends(self, before: Forest, tree: Int) -> Bool {
  @roots == before.roots
    and @is_blocked == before.is_blocked
    and @places.size == before.places.size
    and every node, place in @places {
      place == before.places[node] or (before.places[node].tree == no_tree and place.tree == tree)
    }
}

// `found` has exactly the nodes of the tree that's being added, in their order.
spec fn Forest.is_growing(
  self,
  network: Network,
  before: Forest,
  tree: Int,
  found: [Node],
) -> Bool {
  @is_sound(network)
    and @extends(before, tree)
    and 0 <= tree < @roots.size
    and @tree_of(@roots[tree]) == tree
    and (every order, node in found {
      node < @places.size and @places[node].tree == tree and @places[node].order == order
    })
    and every node, place in @places {
      if place.tree == tree { place.order < found.size and found[place.order] == node }
    }
}
