// Nodes 0 to 4 are in a line, and node 5 is an island. The link from 2 to 3 is blocked.
fn sample(roots: [Node]) -> (Network, Forest) {
  var network = Network()
  for (a, b) in [(0, 1), (2, 1), (2, 3), (3, 4), (5, 5)] { network.connect("{a}", "{b}", 10) }
  is_blocked: List<Bool> = [false, false, true, false, false]
  (network, Forest.grow(network, links_by_node(network), copy roots, is_blocked))
}

test "a node is in the tree of the last root that it can reach" {
  (_, forest) = sample([0, 4, 2])
  expect forest.places.map(place => place.tree) == [2, 2, 2, 1, 1, no_tree]
}

test "a climb ends at the root" {
  (network, forest) = sample([2])
  expect forest.climb(network, 0) == Route { nodes: [0, 1, 2], links: [0, 1], delay: 20 }
  expect forest.climb(network, 2) == Route.at(2)
}
