// Picks two routes that share as little as possible.
//
// Taking the quickest route and then avoiding its links doesn't work, since that route may block
// every other. So this first finds the nodes and links that no route can avoid, and lets only
// those be used twice. By Menger's theorem two routes then always fit, and a minimum-cost flow
// finds the pair with the least total delay.
//
// That search isn't proved, so it only proposes. An audit checks its routes, and a proved survey
// checks it when it finds none, or says that a link has to be shared. If the search is wrong, the
// survey's routes stand in, since a plan with more delay is better than no feed.
import graph
import ./audit
import ./network { LinkId, Network, Node, Route, flags_of, too_slow }
import ./survey { Survey }

// Red is never the slower route. What the two share is listed in the order that they reach it.
pub data Plan { red: Route, blue: Route, shared_links: List<LinkId>, shared_nodes: List<Node> }

pub type PlanError = unknown_node(Text) | same_node | no_route | unavoidable_links(List<LinkId>)

PlanError is Shown {
  fn text(self) -> Text {
    match self {
      :unknown_node(name) => "the network has no node called {name}"
      :same_node => "the routes would start and end at the same node"
      :no_route => "no route joins the two nodes"
      :unavoidable_links(links) => "every route uses the links {links}"
    }
  }
}

// Finds two routes with no link in common, or fails if there are none.
pub fn Plan.disjoint(network: Network, from: Str, to: Str) -> Plan fails PlanError {
  claim if succeeds {
    network.has_route(result.red, from, to)
      and network.has_route(result.blue, from, to)
      and are_disjoint(result.red, result.blue)
  }

  // Whatever the graph library answers, nothing here or in `least_shared` panics. What's left is
  // the library's own guards, and a route that takes 292 years.
  claim never panics except [
    too_slow,
    graph.Graph.dominators,
    graph.Graph.checked,
    graph.Graph.reversed,
    graph.add_counts,
    graph.eval_min_semi,
    graph.to_potential,
    graph.Network.edge_of_arc,
    graph.ResidualNetwork.of,
    graph.ResidualNetwork.push_flow,
    graph.ResidualNetwork.levels,
    graph.ResidualNetwork.push,
    graph.ResidualNetwork.send_round,
  ]

  // They're found whenever they exist.
  claim every red: Route {
    every blue: Route {
      if from != to
          and network.has_route(red, from, to)
          and network.has_route(blue, from, to)
          and are_disjoint(red, blue) {
        succeeds
      }
    }
  }

  plan = Plan.least_shared(network, from, to)
  if not plan.shared_links.is_empty() { fail :unavoidable_links(plan.shared_links) }
  plan
}

// Like `disjoint`, but shares the links that it has to. One cut of those would stop the feed.
pub fn Plan.least_shared(network: Network, from: Str, to: Str) -> Plan fails PlanError {
  claim if succeeds {
    network.has_route(result.red, from, to)
      and network.has_route(result.blue, from, to)
      and every id in result.red.links {
        result.shared_links.has(id) or not result.blue.links.has(id)
      }
  }

  // If there's any route then there's a plan, and no route avoids a link that the plan shares.
  claim every route: Route {
    if from != to and network.has_route(route, from, to) {
      succeeds and every id in result.shared_links { route.links.has(id) }
    }
  }

  source = network.node(from) else fail :unknown_node(from)
  sink = network.node(to) else fail :unknown_node(to)
  if source == sink { fail :same_node }
  settle(network, source, sink, search(network, source, sink)) else fail :no_route
}

// Returns the proposal if it's right, and otherwise the survey's plan, if there is a route.
fn settle(network: Network, source: Node, sink: Node, take proposal: Plan?) -> Plan? {
  proved require source < network.names.size and sink < network.names.size
  claim never panics except [too_slow]
  claim terminates

  is_sound = proposal is some(plan)
    and audit.is_valid_route(network, plan.red, source, sink)
    and audit.is_valid_route(network, plan.blue, source, sink)
    and audit.share_only(network, plan.red, plan.blue, plan.shared_links)

  shared_links = proposal?.shared_links
  if is_sound and shared_links == [] { return proposal }
  survey = try Survey.of(network, source, sink)
  if is_sound and shared_links == survey.shared_links { return proposal }

  var red = survey.first, blue = survey.second
  if blue.delay < red.delay { swap(edit red, edit blue) }
  is_blue = flags_of(blue.nodes, network.names.size)
  shared_nodes = red.nodes.filter(node => node != source and node != sink and is_blue[node])
  Plan { red, blue, shared_links: survey.shared_links, shared_nodes }
}

spec fn are_disjoint(red: Route, blue: Route) -> Bool {
  every id in red.links { not blue.links.has(id) }
}

// How many nanoseconds slower blue should be than red.
pub fn Plan.difference(self) -> Int { @blue.delay - @red.delay }

// Returns none if there's no route, or the network has over 2^28 links, or the library errs.
fn search(network: Network, source: Node, sink: Node) -> Plan? {
  proved require source < network.names.size and sink < network.names.size

  (shared_nodes, shared_links) = try find_unavoidable(network, source, sink)

  var capacities = List.filled(arc_of(network, network.links.size), u32(1))
  for node in shared_nodes + [source, sink] { capacities[node] = 2 }
  for id in shared_links {
    capacities[arc_of(network, id)..arc_of(network, id + 1)].fill(2)
  }

  (arcs, costs) = try split_nodes(network)
  var flows = arcs.min_cost_flow(entrance(source), exit(sink), capacities, costs, 2).edge_flows
  var red = try take_route(network, arcs, edit flows, source, sink)
  var blue = try take_route(network, arcs, edit flows, source, sink)
  if blue.delay < red.delay { swap(edit red, edit blue) }
  Plan { red, blue, shared_links, shared_nodes }
}

// The nodes and links that are on every route, apart from its ends, or none if there's no route.
// They are the sink's dominators, in a graph that has a vertex for each node and then each link.
fn find_unavoidable(network: Network, source: Node, sink: Node) -> (List<Node>, List<LinkId>)? {
  proved require source < network.names.size and sink < network.names.size
  claim if result is some((nodes, links)) {
    (every node in nodes { node < network.names.size })
      and every id in links { id < network.links.size }
  }

  first_link = network.names.size
  var edges = List<(Int, Int)>()
  for id, link in network.links {
    for node in [link.a, link.b] {
      edges.push((node, first_link + id))
      edges.push((first_link + id, node))
    }
  }

  parts = try graph.Graph.from_edges(first_link + network.links.size, edges)
  dominators = parts.dominators(source)
  var nodes = List<Node>(), links = List<LinkId>()
  var vertex = try dominators.immediate_dominator(sink)
  while vertex != source {
    if vertex < first_link { nodes.push(vertex) } else { links.push(vertex - first_link) }
    vertex = try dominators.immediate_dominator(vertex)
  }

  (nodes.reversed(), links.reversed())
}

// A flow only limits arcs, so node n becomes arc n, from its entrance to its exit. After those
// come two arcs for each link, one in each direction. Returns the arcs and their costs.
fn split_nodes(network: Network) -> (graph.Network, List<u32>)? {
  claim if result is some((built, delays)) {
    built.graph.node_count == 2 * network.names.size
      and built.edge_count == delays.size == network.names.size + 2 * network.links.size
  }

  var arcs = List<(Int, Int)>.filled_by(network.names.size, node => (entrance(node), exit(node)))
  var costs = List.filled(network.names.size, u32(0))
  for link in network.links {
    arcs.extend([(exit(link.a), entrance(link.b)), (exit(link.b), entrance(link.a))])
    costs.extend([link.delay, link.delay])
  }

  (try graph.Network.from_edges(2 * network.names.size, arcs), costs)
}

fn entrance(node: Node) -> Int { 2 * node }
fn exit(node: Node) -> Int { 2 * node + 1 }

// The first of a link's two arcs.
fn arc_of(network: Network, id: LinkId) -> Int { network.names.size + 2 * id }
fn link_of(network: Network, arc: Int) -> LinkId? { LinkId.of((arc - network.names.size) / 2) }

// Follows one unit of flow from the source to the sink, and removes it.
fn take_route(
  network: Network,
  arcs: graph.Network,
  edit flows: [u32],
  source: Node,
  sink: Node,
) -> Route? {
  proved require arcs.graph.node_count == 2 * network.names.size and flows.size == arcs.edge_count
  proved require source < network.names.size

  var route = Route.at(source), node = source
  while node != sink {
    arc = try arcs.out_edges(exit(node)).first_where(out => flows[out] > 0)
    flows[arc] -= 1
    id = try link_of(network, arc)
    link = try network.links.get(id)
    node = if node == link.a { link.b } else { link.a }
    route.add_hop(network, id, node)
  }

  route
}
