import ./schedule { Rate }

test "each packet goes along both paths, under one id and number" (ours: FeedId) {
  var sender =
    Sender(ours, Schedule { rate: Rate(1, per: 10), start: 5, first_sequence: 0xffff_ffff })
  var copies = List<(Leg, FeedId, u32)>()
  for time in [5, 15] {
    expect sender.next_send() == time
    sender.send((leg, feed, sequence) => copies.push((leg, feed, sequence)))
  }

  expect copies
    == [(:red, ours, 0xffff_ffff), (:blue, ours, 0xffff_ffff), (:red, ours, 0), (:blue, ours, 0)]
}

fn first_four(schedule: Schedule) -> List<u32> {
  var sender = Sender(FeedId(7), schedule), sent = [List<u32>(), List<u32>()]
  for _ in 0..4 {
    sender.send((leg, _, sequence) => sent[Int(leg)].push(sequence))
  }

  expect sent[0] == sent[1]
  sent[0]
}

test "numbers only wrap at 16 bits if that's asked for" {
  usual = Schedule { rate: Rate(1_000), start: 0, first_sequence: 65_534 }
  expect first_four(usual) == [65_534, 65_535, 65_536, 65_537]
  expect first_four(Schedule { ..usual, width: :bits16 }) == [65_534, 65_535, 0, 1]
  expect first_four(Schedule { ..usual, first_sequence: 70_000, width: :bits16 })
    == [4_464, 4_465, 4_466, 4_467]
}
