// Packets are due at 100, 110, 120 and so on.
fn new_merger(hold: Nanos, first_sequence: u32 = 0, max_early: Nanos = 50) -> Merger<Int> {
  schedule = Schedule { rate: Rate(1, per: 10), start: 100, first_sequence }
  Merger<Int>.new(Timing { schedule, hold }, max_early)
}

fn drain(edit merger: Merger<Int>, now: Nanos) -> List<Event<Int>> {
  var events = List<Event<Int>>()
  while merger.poll(now) is some(event) { events.push(event) }
  events
}

test "packets come out once, in order and on time" {
  var merger = new_merger(hold: 30)
  expect merger.receive(2, 22) == :accepted
  expect merger.receive(0, 20) == :accepted
  expect merger.receive(0, 99) == :duplicate
  expect drain(edit merger, 99) == []
  expect drain(edit merger, 100) == [:packet(0, 20)]
  expect merger.next_release() == 110
  expect merger.receive(0, 20) == :late
  expect drain(edit merger, 129) == [:lost(1), :packet(2, 22)]
}

test "the feed carries on across the wrap" {
  var merger = new_merger(hold: 30, first_sequence: 0xffff_ffff)
  expect merger.receive(0, 2) == :accepted
  expect merger.receive(0xffff_ffff, 1) == :accepted
  expect drain(edit merger, 110) == [:packet(0xffff_ffff, 1), :packet(0, 2)]
  expect merger.receive(0xffff_ffff, 1) == :late
  expect merger.receive(1, 3) == :accepted
}

test "the feed resumes after an outage that spans the wrap" {
  var merger = new_merger(hold: 30, first_sequence: 0xffff_ff00)
  merger.receive(0xffff_ff00, 1)
  expect drain(edit merger, 99 + 10 * 0x1_0000).size == 0x1_0000
  expect merger.receive(0xff00, 2) == :accepted
  expect drain(edit merger, merger.next_release()) == [:packet(0xff00, 2)]
}

test "a copy beyond the ring still comes out, unless it's a stray" {
  var merger = new_merger(hold: 0, max_early: 20)
  expect merger.receive(2, 7) == :accepted
  expect merger.receive(2, 7) == :duplicate
  expect merger.receive(each(3, 0x7fff_ffff), 8) == :stray
  expect merger.ring_size() == 1 and merger.overflow_size() == 1
  expect drain(edit merger, 130) == [:lost(0), :lost(1), :packet(2, 7), :lost(3)]
}

test "the ring holds a steady feed, with at most one slot to spare" {
  hold = each(0..=45)
  var merger = new_merger(hold), sent = 0, most_waiting = 0
  for now in 0..400 {
    if now == 100 - hold + 10 * sent {
      expect merger.receive(u32(sent), sent) == :accepted
      sent += 1
    }

    expect merger.overflow_size() == 0
    most_waiting = max(most_waiting, sent - merger.next_index())
    _ = drain(edit merger, now)
  }

  expect merger.ring_size() <= most_waiting + 1
}

test "a hold that sequence numbers can't span is refused" {
  expect new_merger(hold: each(10 << 31, 1 << 62)) fails HoldTooLong {}
  expect new_merger(hold: 0, max_early: each(10 << 31, 1 << 62)) fails HoldTooLong {}
}

type Small = Int where 0 <= it < 40
type Ahead = Int where -3 <= it < 12
type Step = arrive(Ahead) | wait(Small)

// The model keeps every copy for good, by a number that never wraps.
test "it agrees with a model" (hold: Small, before_wrap: Small, steps: List<Step>) {
  var merger = new_merger(hold, first_sequence: u32.wrap(-before_wrap))
  var first_copies = Map<Int, Int>(), now = 80, turn = 0
  for payload, step in steps {
    match step {
      :arrive(ahead) => {
        expected: Verdict = if ahead < 0 {
          :late
        } else if (ahead - 1) * 10 >= hold + 50 {
          :stray
        } else if first_copies.has(turn + ahead) {
          :duplicate
        } else {
          first_copies[turn + ahead] = payload
          :accepted
        }

        expect merger.receive(u32.wrap(turn + ahead - before_wrap), payload) == expected
      }
      :wait(span) => {
        now += span
        var expected = List<Event<Int>>()
        while 100 + 10 * turn <= now {
          sequence = u32.wrap(turn - before_wrap)
          expected.push(match first_copies.get(turn) {
            some(first) => :packet(sequence, first)
            none => :lost(sequence)
          })

          turn += 1
        }

        expect drain(edit merger, now) == expected
      }
    }
  }
}
