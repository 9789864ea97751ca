// A map of named nodes, and of the links between them.

// A position in a network's `names`.
pub type Node = Size

// A position in a network's `links`.
pub type LinkId = Size

// A fiber, which carries packets both ways. Its delay is in nanoseconds.
pub data Link { a: Node, b: Node, delay: u32 }

pub type Network {
  pub readonly names: List<Text> = [],
  pub readonly links: List<Link> = [],
  nodes_by_name: Map<Text, Node> = Map(),
}
  claim every link in @links { link.a < @names.size and link.b < @names.size }
  claim every name, node in @nodes_by_name { node < @names.size and @names[node] == name }

pub fn Network.new() -> Network { Network {} }

// Adds a link, and either node if it's new. A second link between two nodes is a separate fiber.
pub fn Network.connect(edit self, a: Str, b: Str, delay: u32) -> ignorable LinkId {
  claim result == old @links.size and @links.size == result + 1 and @links[..result] == old @links
  claim @node(a) == @links[result].a and @node(b) == @links[result].b
  claim @links[result].delay == delay
  claim every name: Text {
    if (old self).node(name) is some(node) { @node(name) == node }
  }

  link = Link { a: @find_or_add(a), b: @find_or_add(b), delay }
  @links.push(link)
  @links.size - 1
}

fn Network.find_or_add(edit self, name: Str) -> Node {
  if @node(name) is some(node) { return node }
  @nodes_by_name[name] = @names.size
  @names.push(name)
  @names.size - 1
}

pub fn Network.node(self, name: Str) -> Node? { @nodes_by_name.get(name) }

// links[i] leads from nodes[i] to nodes[i + 1], and the delay is the sum of theirs.
pub data Route { nodes: List<Node>, links: List<LinkId>, delay: Int }

pub fn Route.at(node: Node) -> Route { Route { nodes: [node], links: [], delay: 0 } }

// Goes on by this link, to the node at its far end.
pub fn Route.add_hop(edit self, network: Network, id: LinkId, to: Node) {
  require id < network.links.size
  claim @nodes == old @nodes + [to] and @links == old @links + [id]

  @nodes.push(to)
  @links.push(id)
  @delay = @delay.checked_add(network.links[id].delay) else too_slow()
}

pub fn too_slow() -> never { panic("a route can't take over 292 years") }

// For each node or link up to `count`, whether it's among these.
pub fn flags_of(members: [Size], count: Size) -> List<Bool> {
  claim result.size == count and every member, flag in result { flag == members.has(member) }

  var flags = List.filled(count, false)
  for member in members {
    if member < count { flags[member] = true }
  }

  flags
}

// As in "Stadium > Lyon > Studio".
pub fn Network.describe(self, route: Route) -> Text {
  route.nodes.map(node => @names[node]).join(" > ")
}

// Whether a route really goes from one node to the other, over this network's links.
pub spec fn Network.leads(self, route: Route, source: Node, sink: Node) -> Bool {
  route.nodes.size == route.links.size + 1
    and route.nodes[0] == source
    and route.nodes[route.links.size] == sink
    and every hop, id in route.links {
      id < @links.size and @links[id].joins(route.nodes[hop], route.nodes[hop + 1])
    }
}

// The same, for nodes that are given by name.
pub spec fn Network.has_route(self, route: Route, from: Str, to: Str) -> Bool {
  @node(from) is some(source) and @node(to) is some(sink) and @leads(route, source, sink)
}

pub spec fn Link.joins(self, from: Node, to: Node) -> Bool {
  (@a == from and @b == to) or (@a == to and @b == from)
}

pub spec fn Route.shares_only(self, other: Route, shared: [LinkId]) -> Bool {
  every id in @links { shared.has(id) or not other.links.has(id) }
}

pub spec fn Network.is_unavoidable(self, id: LinkId, source: Node, sink: Node) -> Bool {
  every route: Route {
    if @leads(route, source, sink) { route.links.has(id) }
  }
}
