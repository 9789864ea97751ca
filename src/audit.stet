// Checks the planner's answers, in time that's linear in the network's size.
//
// The search itself isn't proved. These checks are, so an answer that passes them is right however
// it was found.
import graph { UnionFind }
import ./network { Link, LinkId, Network, Node, Route }

pub fn is_valid_route(network: Network, route: Route, source: Node, sink: Node) -> Bool {
  claim result == network.leads(route, source, sink)

  route.nodes.size == route.links.size + 1
    and route.nodes.first() == source
    and route.nodes.last() == sink
    and every hop, id in route.links {
      network.links.get(id) is some(link) and has_ends(link, route.nodes[hop], route.nodes[hop + 1])
    }
}

fn has_ends(link: Link, a: Node, b: Node) -> Bool {
  min(link.a, link.b) == min(a, b) and max(link.a, link.b) == max(a, b)
}

pub fn share_only(red: Route, blue: Route, shared: [LinkId]) -> Bool {
  claim result == every id in red.links { shared.has(id) or not blue.links.has(id) }

  (blue_links, allowed) = (Set.of(blue.links), Set.of(shared))
  red.links.all(id => allowed.has(id) or not blue_links.has(id))
}

// Whether every route has to use all of these links, which are in order from the source.
pub fn are_unavoidable(network: Network, links: [LinkId], source: Node, sink: Node) -> Bool {
  claim if result {
    every route: Route {
      if network.leads(route, source, sink) {
        every id in links { route.links.has(id) }
      }
    }
  }

  zones = find_zones(network, links, source)
  if zones[source] != 0 or zones[sink] != links.size { return false }
  if not check_zones(network, links, zones) { return false }
  prove every route: Route {
    if network.leads(route, source, sink) {
      every id in links { route.links.has(id) }
    }
  } by {
    prove every zone in 0..links.size { route.links.has(links[zone]) } by {
      leaves_by_gate(network, links, zones, route, source, sink, zone, route.links.size)
    }
  }

  true
}

pub fn is_cut_off(network: Network, source: Node, sink: Node) -> Bool {
  claim if result {
    every route: Route { not network.leads(route, source, sink) }
  }

  gates = List<LinkId>()
  zones = find_zones(network, gates, source)
  if zones[source] != 0 or zones[sink] != 1 { return false }
  if not check_zones(network, gates, zones) { return false }
  prove every route: Route {
    if network.leads(route, source, sink) { false }
  } by {
    leaves_by_gate(network, gates, zones, route, source, sink, 0, route.links.size)
  }

  true
}

// Numbers the pieces that the network falls into without its gates. The source is in zone 0, gate
// n leads on to zone n + 1, and whatever is left is in one last zone.
fn find_zones(network: Network, gates: [LinkId], source: Node) -> List<Int> {
  gate_set = Set.of(gates)
  var pieces = UnionFind()
  for id, link in network.links {
    if not gate_set.has(id) { _ = pieces.union(link.a, link.b) }
  }

  piece_of = pieces.labels(network.names.size)
  var zone_of = Map<Size, Int>()
  zone_of[piece_of[source]] = 0
  for zone, id in gates {
    for node in [network.links[id].a, network.links[id].b] {
      _ = zone_of.get_or_insert(piece_of[node], zone + 1)
    }
  }

  piece_of.map(piece => zone_of.get(piece) else (gates.size + 1))
}

fn check_zones(network: Network, gates: [LinkId], zones: [Int]) -> Bool {
  claim result == are_gated(network, gates, zones)

  if zones.size != network.names.size { return false }
  for id, link in network.links {
    (low, high) = (min(zones[link.a], zones[link.b]), max(zones[link.a], zones[link.b]))
    if high != low and (high != low + 1 or gates.get(low) != id) { return false }
  }

  true
}

// The only link from zone n or below to a higher zone is gate n.
spec fn are_gated(network: Network, gates: [LinkId], zones: [Int]) -> Bool {
  zones.size == network.names.size
    and every id, link in network.links { is_allowed(gates, id, zones[link.a], zones[link.b]) }
}

spec fn is_allowed(gates: [LinkId], id: Int, a: Int, b: Int) -> Bool {
  a == b or (max(a, b) == min(a, b) + 1 and 0 <= min(a, b) < gates.size and gates[min(a, b)] == id)
}

// A route that has got beyond a zone after some hops has used that zone's gate.
proof fn leaves_by_gate(
  network: Network,
  gates: [LinkId],
  zones: [Int],
  route: Route,
  source: Node,
  sink: Node,
  zone: Int,
  hops: Int,
) {
  require are_gated(network, gates, zones), network.leads(route, source, sink)
  require 0 <= hops <= route.links.size, source < zones.size, route.nodes[hops] < zones.size
  require zones[source] <= zone < zones[route.nodes[hops]]
  claim 0 <= zone < gates.size and route.links.has(gates[zone])
  decreases hops

  if zones[route.nodes[hops - 1]] > zone {
    leaves_by_gate(network, gates, zones, route, source, sink, zone, hops - 1)
  }
}
