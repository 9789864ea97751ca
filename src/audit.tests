// Node 0 has one link to node 1, which has two to node 2. Nodes 3 and 4 are an island.
fn sample() -> Network {
  var network = Network()
  for (a, b) in [(0, 1), (1, 2), (2, 1), (3, 4)] { network.connect("{a}", "{b}", 0) }
  network
}

fn route(nodes: [Node], links: [LinkId]) -> Route { Route { nodes, links, delay: 0 } }

test "a route with a wrong end, a gap or a made-up link is rejected" {
  expect is_valid_route(sample(), route([0, 1, 2], [0, 2]), 0, 2)
  wrong = each(route([], []), route([0, 1], [0]), route([0, 2], [1]), route([0, 1, 2], [0, 9]))
  expect not is_valid_route(sample(), wrong, 0, 2)
}

test "a shared link has to be declared" {
  (red, blue) = (route([0, 1, 2], [0, 1]), route([0, 1, 2], [0, 2]))
  expect share_only(sample(), red, blue, [0]) and not share_only(sample(), red, blue, [])
}
