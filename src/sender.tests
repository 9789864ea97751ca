import ./schedule { Rate }

test "each packet goes along both paths, under one id and number" (ours: FeedId) {
  var sender =
    Sender(ours, Schedule { rate: Rate(1, per: 10), start: 5, first_sequence: 0xffff_ffff })
  var copies = List<(Leg, FeedId, u32)>()
  for time in [5, 15] {
    expect sender.next_send() == time
    sender.send((leg, feed, sequence) => copies.push((leg, feed, sequence)))
  }

  expect copies
    == [(:red, ours, 0xffff_ffff), (:blue, ours, 0xffff_ffff), (:red, ours, 0), (:blue, ours, 0)]
}
