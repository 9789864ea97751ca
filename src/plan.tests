import random

fn network_of(links: [(Str, Str, u32)]) -> Network {
  var network = Network()
  for (a, b, delay) in links { network.connect(a, b, delay) }
  network
}

test "two routes are found when the quickest one blocks all others" {
  network = network_of([("s", "a", 1), ("a", "b", 1), ("b", "t", 1), ("s", "b", 5), ("a", "t", 7)])
  plan = Plan.disjoint(network, "s", "t")
  expect network.describe(plan.red) == "s > b > t" and network.describe(plan.blue) == "s > a > t"
  expect plan.difference() == 2
}

test "a detour is better than a shared node" {
  var network = network_of([("s", "a", 1), ("s", "a", 1), ("a", "t", 1), ("t", "a", 1)])
  expect Plan.disjoint(network, "s", "t").shared_nodes == [try network.node("a")]
  detour = network.connect("s", "t", u32.max_value())
  plan = Plan.disjoint(network, "s", "t")
  expect plan.shared_nodes == [] and plan.blue.links == [detour]
}

test "a link that can't be avoided is only shared on request" {
  network = network_of([("s", "a", 1), ("a", "t", 1), ("a", "t", 2)])
  expect Plan.disjoint(network, "s", "t") fails :unavoidable_links([0])
  plan = Plan.least_shared(network, "s", "t")
  expect plan.red.links == [0, 1] and plan.blue.links == [0, 2] and plan.shared_links == [0]
}

test "ends that no route joins are refused" {
  network = network_of([("s", "a", 1), ("b", "t", 1)])
  expect Plan.disjoint(network, "s", "t") fails :no_route
  expect Plan.disjoint(network, "s", "s") fails :same_node
  expect Plan.disjoint(network, "s", "x") fails :unknown_node("x")
  expect Plan.disjoint(Network(), "s", "t") fails :unknown_node("s")
}

test "a wrong proposal gives way to the survey's plan" {
  network = network_of([("s", "a", 1), ("a", "t", 9), ("a", "t", 2)])
  (source, sink) = (try network.node("s"), try network.node("t"))
  right = try search(network, source, sink)
  proposal: Plan? = each(
    none,
    some(Plan { ..right, red: Route.at(source) }),
    some(Plan { ..right, blue: Route { ..right.blue, links: [0, 7] } }),
    some(Plan { ..right, shared_links: [] }),
    some(Plan { ..right, blue: right.red }),
    some(Plan { ..right, blue: right.red, shared_links: [0, 2] }),
  )

  expect settle(network, source, sink, proposal) == right
}

// Every way to finish a route without visiting a node twice.
fn all_routes(network: Network, start: Route, sink: Node) -> List<Route> {
  at = start.nodes[start.nodes.size - 1]
  if at == sink { return [start] }
  var routes = List<Route>()
  for id, link in network.links {
    for (from, to) in [(link.a, link.b), (link.b, link.a)] {
      if from != at or start.nodes.has(to) { continue }
      longer = Route {
        nodes: start.nodes + [to],
        links: start.links + [id],
        delay: start.delay + link.delay,
      }

      routes.append(all_routes(network, longer, sink))
    }
  }

  routes
}

// Less is better.
fn score(a: Route, b: Route) -> (Int, Int, Int) {
  (
    a.links.count(id => b.links.has(id)),
    a.nodes.count(node => b.nodes.has(node)),
    a.delay + b.delay,
  )
}

test "no pair of routes is better than the plan, in networks small enough to try them all" {
  var rng = random.new(1), outcomes = Map<Text, Int>()
  for _ in 0..3_000 {
    // These loops make sure that both ends exist. Zero delays and parallel links are common too.
    var network = network_of([("0", "0", 0), ("1", "1", 0)])
    size = 2 + rng.below(7)
    for _ in 0..rng.below(14) {
      delay = try rng.choice([0, 0, 1, 2, 9, u32.max_value()])
      network.connect("{rng.below(size)}", "{rng.below(size)}", delay)
    }

    routes = all_routes(network, Route { nodes: [0], links: [], delay: 0 }, sink: 1)
    if routes.is_empty() {
      expect Plan.least_shared(network, "0", "1") fails :no_route
      outcomes.increment("no route")
      continue
    }

    Plan { red, blue, shared_links, shared_nodes } = Plan.least_shared(network, "0", "1")
    expect search(network, 0, 1) == Plan { red, blue, shared_links, shared_nodes }
    expect routes.has(red) and routes.has(blue) and red.delay <= blue.delay
    expect routes.all(a => routes.all(b => score(red, blue) <= score(a, b)))
    expect shared_links == red.links.filter(id => blue.links.has(id))
    expect shared_nodes == red.nodes.filter(node => node > 1 and blue.nodes.has(node))
    outcomes.increment(if shared_links.is_empty() { "disjoint" } else { "shared" })
  }

  expect outcomes.count((_, count) => count >= 300) == 3
}

// A long, thin network, so that the routes have many hops and squeeze through many narrow places.
fn long_network(edit rng: random.Rng) -> Network {
  var network = network_of([("0", "0", 0), ("1", "1", 0)])
  (size, reach) = (20 + rng.below(130), 2 + rng.below(12))
  name_of = List.filled_by(size, at => if at == size - 1 { "1" } else { "{2 * at}" })
  var ends = List<(Int, Int)>()
  for at in 1..size { ends.push((at, max(at - 1 - rng.below(reach), 0))) }

  for _ in 0..rng.below(2 * size) {
    at = rng.below(size)
    ends.push((min(at + rng.below(reach), size - 1), at))
  }

  // One network in ten is cut in two.
  gap = rng.below(10 * size)
  ends.retain(((a, b)) => (a < gap) == (b < gap))
  rng.shuffle(edit ends)
  for (a, b) in ends {
    delay = if rng.chance(0.3) { u32.max_value() * u32(rng.below(2)) } else { u32(rng.below(99)) }
    network.connect(name_of[a], name_of[b], delay)
  }

  network
}

// Whether the links that aren't cut join nodes 0 and 1.
fn are_joined(network: Network, is_cut: fn(LinkId) -> Bool) -> Bool {
  var pieces = graph.UnionFind()
  for id, link in network.links {
    if not is_cut(id) { _ = pieces.union(link.a, link.b) }
  }

  pieces.find(0) == pieces.find(1)
}

test "in larger networks, routes share just the links and nodes that they can't avoid" (seed: Int) {
  var rng = random.new(seed)
  network = long_network(edit rng)
  if not are_joined(network, _ => false) {
    expect Plan.least_shared(network, "0", "1") fails :no_route
    return
  }

  Plan { red, blue, shared_links, shared_nodes } = Plan.least_shared(network, "0", "1")
  expect shared_links == red.links.filter(id => blue.links.has(id))

  // The survey would hide a fault in the search, so check that it didn't have to stand in.
  expect search(network, 0, 1) == Plan { red, blue, shared_links, shared_nodes }
  expect (try settle(network, 0, 1, proposal: none)).shared_links == shared_links
  expect shared_links == red.links.filter(id => not are_joined(network, other => other == id))
  expect shared_nodes == red.nodes.filter(node => node > 1 and blue.nodes.has(node))
  expect shared_nodes == red.nodes.filter(node => {
    node > 1
      and not are_joined(network, id => network.links[id].a == node or network.links[id].b == node)
  })

  if shared_links.is_empty() {
    expect Plan.disjoint(network, "0", "1").red == red
  } else {
    expect Plan.disjoint(network, "0", "1") fails :unavoidable_links(_)
  }
}
