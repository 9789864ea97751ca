// Checks the routes that the search proposes, in time that's linear in the network's size.
//
// The search itself isn't proved. These checks are, so routes that pass them are right however they
// were found.
import ./network { Link, LinkId, Network, Node, Route, flags_of }

pub fn is_valid_route(network: Network, route: Route, source: Node, sink: Node) -> Bool {
  claim result == network.leads(route, source, sink)

  route.nodes.size == route.links.size + 1
    and route.nodes.first() == source
    and route.nodes.last() == sink
    and every hop, id in route.links {
      network.links.get(id) is some(link) and has_ends(link, route.nodes[hop], route.nodes[hop + 1])
    }
}

fn has_ends(link: Link, a: Node, b: Node) -> Bool {
  min(link.a, link.b) == min(a, b) and max(link.a, link.b) == max(a, b)
}

pub fn share_only(network: Network, red: Route, blue: Route, shared: [LinkId]) -> Bool {
  proved require every id in red.links + blue.links { id < network.links.size }
  claim result == red.shares_only(blue, shared)

  (is_blue, is_allowed) =
    (flags_of(blue.links, network.links.size), flags_of(shared, network.links.size))
  red.links.all(id => is_allowed[id] or not is_blue[id])
}
