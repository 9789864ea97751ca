test "packets are due at even intervals" {
  schedule = Schedule { rate: Rate(3), start: 100 }
  expect [-1, 0, 1, 2, 3].map(index => Int(schedule.time_of(index)))
    == [-333_333_234, 100, 333_333_433, 666_666_766, 1_000_000_100]
}

test "a fractional rate doesn't drift in three hours" {
  packets = 17_280 * 60_000
  rate = Rate(packets, per: 1001 * second)
  expect 0 <= rate.offset(11 * packets) - 11 * 1001 * second <= 2
}

test "a rate has to be in range" {
  expect Rate(each(Int.min_value(), -1, 0, second + 1, Int.max_value())) fails InvalidRate {}
  expect Rate(1, per: each(0, 2 * second + 1)) fails InvalidRate {}
  expect Rate(second).offset(7) == 7
  expect Rate(1, per: 2 * second).offset(7) == 14 * second
}

test "a part of an interval counts as a packet" {
  rate = Rate(1, per: 10)
  expect [0, 1, 10, 11].map(span => rate.packets_in(span)) == [0, 1, 1, 2]
}

test "sequence numbers wrap, and indexes don't" {
  schedule = Schedule { rate: Rate(1), start: 0, first_sequence: 0xffff_fffe }
  expect [1, 2, 3].map(index => schedule.sequence_of(index)) == [0xffff_ffff, 0, 1]
  expect schedule.index_of(1, near: 0) == 3
  expect schedule.index_of(0xffff_fffd, near: 3) == -1
  expect schedule.index_of(1, near: 5 << 32) == (5 << 32) + 3
}

test "a sequence number is placed by the clock, whatever the guess" {
  (interval, width) = (each(1, 10), each(SequenceWidth.all))
  schedule = Schedule { rate: Rate(1, per: interval), start: 0, first_sequence: 7, width }
  next = 3 << 32
  index = next + each(-width.half_cycle(), -1, 0, width.half_cycle() - 1)
  guess = each(0, index - width.cycle, index, index + width.cycle)
  expect schedule.index_at(schedule.sequence_of(index), next * interval - 1, guess) == index
}

test "the first packet after a time is found, on either side of the start" {
  schedule = Schedule { rate: Rate(3, per: 10), start: 20 }
  time = each(0..40)
  index = Int(schedule.first_after(time))
  expect schedule.time_of(index - 1) <= time < schedule.time_of(index)
}
