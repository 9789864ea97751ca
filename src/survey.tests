fn network_of(links: [(Int, Int)]) -> Network {
  var network = Network()
  for node in 0..10 { network.connect("{node}", "{node}", 0) }
  for (a, b) in links { network.connect("{a}", "{b}", 1) }
  network
}

test "two routes are found when the spine blocks all others" {
  spine = [(0, 1), (1, 2), (2, 3)]
  network = network_of(spine + [(0, 4), (4, 5), (5, 2), (1, 6), (6, 7), (7, 3)])
  survey = try Survey.of(network, 0, 3)
  expect survey.first.nodes == [0, 4, 5, 2, 3] and survey.second.nodes == [0, 1, 6, 7, 3]
  expect survey.shared_links == [] and survey.first.delay == 4
}

test "only a link that has no way round is shared, and only an island is cut off" {
  network = network_of([(0, 1), (1, 2), (2, 1), (2, 3), (4, 5)])
  expect (try Survey.of(network, 0, 3)).shared_links == [10, 13]
  expect (try Survey.of(network, 3, 0)).shared_links == [13, 10]
  expect Survey.of(network, 0, 4) is none
}
