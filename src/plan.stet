// Picks two routes that share as little as possible.
//
// Taking the quickest route and then avoiding its links doesn't work, since that route may block
// every other. So this first finds the nodes and links that no route can avoid, and lets only
// those be used twice. By Menger's theorem two routes then always fit, and a minimum-cost flow
// finds the pair with the least total delay.
import graph
import ./audit
import ./network { LinkId, Network, Node, Route }

// Red is never the slower route. What the two share is listed in the order that they reach it.
pub data Plan { red: Route, blue: Route, shared_links: List<LinkId>, shared_nodes: List<Node> }

pub type PlanError = unknown_node(Text) | same_node | no_route | unavoidable_links(List<LinkId>)

PlanError is Shown {
  fn text(self) -> Text {
    match self {
      :unknown_node(name) => "the network has no node called {name}"
      :same_node => "the routes would start and end at the same node"
      :no_route => "no route joins the two nodes"
      :unavoidable_links(links) => "every route uses the links {links}"
    }
  }
}

// Finds two routes with no link in common, or fails if there are none.
pub fn Plan.disjoint(network: Network, from: Str, to: Str) -> Plan fails PlanError {
  claim if succeeds {
    network.has_route(result.red, from, to)
      and network.has_route(result.blue, from, to)
      and are_disjoint(result.red, result.blue)
  }

  // They're found whenever they exist.
  claim every red: Route {
    every blue: Route {
      if from != to
          and network.has_route(red, from, to)
          and network.has_route(blue, from, to)
          and are_disjoint(red, blue) {
        succeeds
      }
    }
  }

  plan = Plan.least_shared(network, from, to)
  if not plan.shared_links.is_empty() { fail :unavoidable_links(plan.shared_links) }
  plan
}

// Like `disjoint`, but shares the links that it has to. One cut of those would stop the feed.
pub fn Plan.least_shared(network: Network, from: Str, to: Str) -> Plan fails PlanError {
  claim if succeeds {
    network.has_route(result.red, from, to)
      and network.has_route(result.blue, from, to)
      and every id in result.red.links {
        result.shared_links.has(id) or not result.blue.links.has(id)
      }
  }

  // If there's any route then there's a plan, and no route avoids a link that the plan shares.
  claim every route: Route {
    if from != to and network.has_route(route, from, to) {
      succeeds and every id in result.shared_links { route.links.has(id) }
    }
  }

  source = network.node(from) else fail :unknown_node(from)
  sink = network.node(to) else fail :unknown_node(to)
  if source == sink { fail :same_node }
  plan = search(network, source, sink) else {
    if not audit.is_cut_off(network, source, sink) { panic("the search missed a route") }
    fail :no_route
  }

  is_sound = audit.is_valid_route(network, plan.red, source, sink)
    and audit.is_valid_route(network, plan.blue, source, sink)
    and audit.share_only(plan.red, plan.blue, plan.shared_links)
    and audit.are_unavoidable(network, plan.shared_links, source, sink)

  if not is_sound { panic("the search made a wrong plan") }
  plan
}

spec fn are_disjoint(red: Route, blue: Route) -> Bool {
  every id in red.links { not blue.links.has(id) }
}

// How many nanoseconds slower blue should be than red.
pub fn Plan.difference(self) -> Int { @blue.delay - @red.delay }

fn search(network: Network, source: Node, sink: Node) -> Plan? {
  (shared_nodes, shared_links) = try find_unavoidable(network, source, sink)

  var capacities = List.filled(arc_of(network, network.links.size), u32(1))
  for node in shared_nodes + [source, sink] { capacities[node] = 2 }
  for id in shared_links {
    capacities[arc_of(network, id)..arc_of(network, id + 1)].fill(2)
  }

  (arcs, costs) = split_nodes(network)
  var flows = arcs.min_cost_flow(entrance(source), exit(sink), capacities, costs, 2).edge_flows
  var red = take_route(network, arcs, edit flows, source, sink)
  var blue = take_route(network, arcs, edit flows, source, sink)
  if blue.delay < red.delay { swap(edit red, edit blue) }
  Plan { red, blue, shared_links, shared_nodes }
}

// The nodes and links that are on every route, apart from its ends, or none if there's no route.
// They are the sink's dominators, in a graph that has a vertex for each node and then each link.
fn find_unavoidable(network: Network, source: Node, sink: Node) -> (List<Node>, List<LinkId>)? {
  first_link = network.names.size
  var edges = List<(Int, Int)>()
  for id, link in network.links {
    for node in [link.a, link.b] {
      edges.push((node, first_link + id))
      edges.push((first_link + id, node))
    }
  }

  parts = graph.Graph.from_edges(first_link + network.links.size, edges) else too_large()
  dominators = parts.dominators(source)
  var nodes = List<Node>(), links = List<LinkId>()
  var vertex = try dominators.immediate_dominator(sink)
  while vertex != source {
    if vertex < first_link { nodes.push(vertex) } else { links.push(vertex - first_link) }
    vertex = dominators.immediate_dominator(vertex) else panic("the source reaches a dominator")
  }

  (nodes.reversed(), links.reversed())
}

// A flow only limits arcs, so node n becomes arc n, from its entrance to its exit. After those
// come two arcs for each link, one in each direction. Returns the arcs and their costs.
fn split_nodes(network: Network) -> (graph.Network, List<u32>) {
  var arcs = List<(Int, Int)>.filled_by(network.names.size, node => (entrance(node), exit(node)))
  var costs = List.filled(network.names.size, u32(0))
  for link in network.links {
    arcs.extend([(exit(link.a), entrance(link.b)), (exit(link.b), entrance(link.a))])
    costs.extend([link.delay, link.delay])
  }

  (graph.Network.from_edges(2 * network.names.size, arcs) else too_large(), costs)
}

fn entrance(node: Node) -> Int { 2 * node }
fn exit(node: Node) -> Int { 2 * node + 1 }

// The first of a link's two arcs.
fn arc_of(network: Network, id: LinkId) -> Int { network.names.size + 2 * id }
fn link_of(network: Network, arc: Int) -> LinkId { (arc - network.names.size) / 2 }

fn too_large() -> never { panic("a network can't have over 2^28 links") }

// Follows one unit of flow from the source to the sink, and removes it.
fn take_route(
  network: Network,
  arcs: graph.Network,
  edit flows: [u32],
  source: Node,
  sink: Node,
) -> Route {
  var route = Route { nodes: [source], links: [], delay: 0 }, node = source
  while node != sink {
    arc = arcs.out_edges(exit(node)).first_where(out => flows[out] > 0)
      else panic("two units of flow reach the sink")

    flows[arc] -= 1
    id = link_of(network, arc)
    link = network.links[id]
    node = if node == link.a { link.b } else { link.a }
    route.nodes.push(node)
    route.links.push(id)
    route.delay += link.delay
  }

  route
}
