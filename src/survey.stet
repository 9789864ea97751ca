// Finds the links that no route can avoid, and two routes that share only those. It's proved to
// find them in any network, and pays no attention to delay.
//
// It starts from one route, the spine. Without the spine's links the network falls into trees, and
// each tree is a detour from a node of the spine to a later one. The two routes leapfrog: the one
// that's behind takes the detour that gets furthest past the other. If none gets past, every route
// needs the spine's next link.
import ./forest { Forest, has_no_repeats, links_by_node, no_tree }
import ./network { LinkId, Network, Node, Route, flags_of, too_slow }

// The shared links are in order from the source.
pub data Survey { first: Route, second: Route, shared_links: List<LinkId> }

// Returns none if no route joins the two nodes.
pub fn Survey.of(network: Network, source: Node, sink: Node) -> Survey? {
  proved require source < network.names.size and sink < network.names.size
  claim never panics except [too_slow]
  claim terminates
  claim if result is some(survey) { survey.is_right(network, source, sink) }
  claim if result is none {
    every route: Route { not network.leads(route, source, sink) }
  }

  links_at = links_by_node(network)
  to_sink = Forest.grow(network, links_at, [sink], List.filled(network.links.size, false))
  if to_sink.tree_of(source) == no_tree {
    prove every route: Route {
      if network.leads(route, source, sink) { false }
    } by {
      crosses(network, to_sink, route, source, sink, no_tree, route.links.size)
    }

    return none
  }

  spine = to_sink.climb(network, source)
  is_on_spine = flags_of(spine.links, network.links.size)
  leapfrog(network, spine, Forest.grow(network, links_at, spine.nodes, is_on_spine), source, sink)
}

fn leapfrog(network: Network, spine: Route, detours: Forest, source: Node, sink: Node) -> Survey {
  proved require are_detours(network, spine, detours, source, sink)
  claim never panics except [too_slow]
  claim terminates
  claim result.is_right(network, source, sink)

  // `rear` and `front` say how many hops along the spine the two routes have got.
  var behind = Route.at(source), ahead = Route.at(source), rear = 0, front = 0
  var shared_links = List<LinkId>()
  loop {
    invariant 0 <= rear <= front <= spine.links.size
    invariant network.leads(behind, source, spine.nodes[rear])
    invariant network.leads(ahead, source, spine.nodes[front])

    // No detour that was left behind gets past the front, so only the newer ones need a look.
    invariant every at in 0..rear { detours.tree_of(spine.nodes[at]) <= front }
    invariant every id in behind.links { is_passed(network, spine, detours, id, rear, front) }
    invariant every id in ahead.links { is_passed(network, spine, detours, id, rear, front) }
    invariant behind.shares_only(ahead, shared_links)
    invariant every id in shared_links { network.is_unavoidable(id, source, sink) }
    decreases spine.links.size - front

    turn = best_turning(spine, detours, rear, front)
    rejoin = detours.tree_of(spine.nodes[turn])
    if rejoin > front {
      follow(edit behind, network, spine, rear, turn)
      detour = detours.climb(network, spine.nodes[turn])
      follow(edit behind, network, detour, 0, detour.links.size)
      swap(edit behind, edit ahead)
      rear = front
      front = rejoin
      continue
    }

    follow(edit behind, network, spine, rear, front)
    if front == spine.links.size { return Survey { first: behind, second: ahead, shared_links } }
    proof has_no_way_round(network, spine, detours, source, sink, front)
    follow(edit behind, network, spine, front, front + 1)
    follow(edit ahead, network, spine, front, front + 1)
    shared_links.push(spine.links[front])
    front += 1
    rear = front
  }
}

// Of these positions on the spine, returns the one whose detour rejoins it furthest on.
fn best_turning(spine: Route, detours: Forest, from: Size, to: Size) -> Size {
  proved require from <= to < spine.nodes.size
  proved require every node in spine.nodes { node < detours.places.size }
  claim from <= result <= to
  claim every at in from..=to {
    detours.tree_of(spine.nodes[at]) <= detours.tree_of(spine.nodes[result])
  }

  var best = from
  for at in from + 1..to + 1 {
    if detours.tree_of(spine.nodes[at]) > detours.tree_of(spine.nodes[best]) { best = at }
  }

  best
}

// Goes on along part of another route.
fn follow(edit route: Route, network: Network, other: Route, from: Size, to: Size) {
  proved require from <= to <= other.links.size and is_walk(network, other)
  proved require is_walk(network, route) and route.nodes[route.links.size] == other.nodes[from]
  claim network.leads(route, (old route).nodes[0], other.nodes[to])
  claim route.links == old route.links + other.links[from..to]

  for hop in from..to {
    route.add_hop(network, other.links[hop], other.nodes[hop + 1])
  }
}

pub spec fn Survey.is_right(self, network: Network, source: Node, sink: Node) -> Bool {
  network.leads(@first, source, sink)
    and network.leads(@second, source, sink)
    and @first.shares_only(@second, @shared_links)
    and every id in @shared_links { network.is_unavoidable(id, source, sink) }
}

spec fn is_walk(network: Network, route: Route) -> Bool {
  route.nodes.size > route.links.size
    and network.leads(route, route.nodes[0], route.nodes[route.links.size])
}

spec fn are_detours(
  network: Network,
  spine: Route,
  detours: Forest,
  source: Node,
  sink: Node,
) -> Bool {
  network.leads(spine, source, sink)
    and has_no_repeats(spine.links)
    and detours.spans(network)
    and detours.roots == spine.nodes
    and every id, flag in detours.is_blocked { flag == spine.links.has(id) }
}

// Whether the link is one that the routes have left behind them, and so won't be taken again.
spec fn is_passed(
  network: Network,
  spine: Route,
  detours: Forest,
  id: LinkId,
  rear: Int,
  front: Int,
) -> Bool {
  id < network.links.size
    and detours.is_closed(network)
    and (detours.is_blocked[id] or detours.tree_of(network.links[id].a) <= front)
    and every at, other in spine.links { at < rear or other != id }
}

// If no detour gets past a link of the spine, that link is the only way on.
proof fn has_no_way_round(
  network: Network,
  spine: Route,
  detours: Forest,
  source: Node,
  sink: Node,
  hop: Int,
) {
  require are_detours(network, spine, detours, source, sink), 0 <= hop < spine.links.size
  require every at in 0..=hop { detours.tree_of(spine.nodes[at]) <= hop }
  claim network.is_unavoidable(spine.links[hop], source, sink)

  prove every route: Route {
    if network.leads(route, source, sink) { route.links.has(spine.links[hop]) }
  } by {
    crosses(network, detours, route, source, sink, hop, route.links.size)
  }
}

// Whether the link joins a tree that's numbered up to `last` to a later one.
spec fn is_across(network: Network, forest: Forest, id: LinkId, last: Int) -> Bool {
  id < network.links.size
    and forest.places.size == network.names.size
    and (forest.tree_of(network.links[id].a) <= last)
      != (forest.tree_of(network.links[id].b) <= last)
}

// A route that has got past the trees up to `last` after some hops has used a link out of them.
proof fn crosses(
  network: Network,
  forest: Forest,
  route: Route,
  source: Node,
  sink: Node,
  last: Int,
  hops: Int,
) {
  require forest.places.size == network.names.size, network.leads(route, source, sink)
  require 0 <= hops <= route.links.size,
    source < forest.places.size,
    route.nodes[hops] < forest.places.size
  require forest.tree_of(source) <= last < forest.tree_of(route.nodes[hops])
  claim any id in route.links { is_across(network, forest, id, last) }
  decreases hops

  if forest.tree_of(route.nodes[hops - 1]) > last {
    crosses(network, forest, route, source, sink, last, hops - 1)
  }
}
