import ./schedule { Rate }

test "each packet goes along both paths, under one number" {
  var sender = Sender(Schedule { rate: Rate(1, per: 10), start: 5, first_sequence: 0xffff_ffff })
  var copies = List<(Leg, u32)>()
  for time in [5, 15] {
    expect sender.next_send() == time
    sender.send((leg, sequence) => copies.push((leg, sequence)))
  }

  expect copies == [(:red, 0xffff_ffff), (:blue, 0xffff_ffff), (:red, 0), (:blue, 0)]
}
