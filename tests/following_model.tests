// Compares a merger that follows with a slow model, which keeps every copy in a list.
import random
import seamless {
  Event, Finding, Following, Leg, Merger, Rate, Schedule, SequenceWidth, SettingsOverLimit, Timing,
  Verdict, millisecond, second,
}
import ./usual_feed { Arrival, ours, theirs }

const first_sequence = u32.wrap(-40)

// The schedule's progress is counted in these, since a rate keeps its interval in 2^-32 ns.
const nanosecond = 1_000_000 << 32

data Model {
  settings: Following,
  per_second: Int,
  width: SequenceWidth,
  max_early: Int,
  first_start: Int,
  start: Int,
  aim: Int,
  hold: Int,
  difference: Int,
  progress: i128 = 0,
  turn: Int = 0,
  shown: Int = 0,
  good_aims: List<Int> = [],
  first_copies: Map<Int, Int> = Map(),
  timely: Set<(Leg, Int)> = Set(),
  copies_owed: [Int; 2] = [0, 0],
  delays: List<(Leg, Int)> = [],
  findings: [Finding?; 2] = [none, none],
}

fn Model.sent(self, packet: Int) -> Int { Int(Rate(@per_second).offset(packet)) }

fn Model.number(self, packet: Int) -> u32 {
  u32((Int(first_sequence) + packet) % if @width is :bits16 { 65_536 } else { 1 << 32 })
}

fn Model.receive(edit self, leg: Leg, packet: Int, payload: Int, now: Int) -> Verdict {
  longest_wait = @settings.max_hold + @max_early
  if @start + @sent(packet) - now > longest_wait { return :stray }
  if @sent(@turn - 1) - @sent(packet) <= longest_wait { @delays.push((leg, now - @sent(packet))) }
  if packet < @turn { return :late }
  @timely.add((leg, packet))
  if @first_copies.has(packet) { return :duplicate }
  @first_copies[packet] = payload
  :accepted
}

fn Model.take_turn(edit self) -> Event<Int> {
  sequence = @number(@turn)
  payload = @first_copies.swap_remove(@turn)
  for leg in Leg.all {
    change = if @timely.has((leg, @turn)) { -1 } else { 1_000 }
    @copies_owed[Int(leg)] = (@copies_owed[Int(leg)] + change).clamp(0, 8_000)
  }

  @turn += 1
  if payload is not none { @shown += 1 }
  if @turn % @per_second == 0 {
    @review()
    if 2 * @shown > @per_second { @good_aims.push(@aim) }
    if @findings.all(finding => finding != :used) { @aim = @good_aims.last() else @first_start }
    has_enough_copies = Leg.all.any(leg => {
      @findings[Int(leg)] == :used and 10 * @delays.count(got => got.0 == leg) >= @per_second
    })

    if @shown == 0 and has_enough_copies { @start = max(@start, @aim) }
    @shown = 0
    @delays.clear()
  }

  @progress += i128(@settings.slew_ppm) * Rate(@per_second).interval_ticks
  @start += (@aim - @start).sign() * min((@aim - @start).abs(), Int(@progress / nanosecond))
  @progress = if @start == @aim { 0 } else { @progress % nanosecond }
  if payload is some(first) { :packet(sequence, first) } else { :lost(sequence) }
}

// A path's delays in order, without the odd ones. There are none if it's unheard.
fn Model.usual(self, leg: Leg) -> List<Int> {
  few = min((Leg.all.map(path => @delays.count(got => got.0 == path)).max() else 0) / 10, 16)
  all = @delays.filter(got => got.0 == leg).map(got => got.1).sorted()
  if all.size <= 2 * few { return [] }
  (low, high) = (all[few], all[all.size - 1 - few])
  all.filter(delay => 2 * low - high <= delay <= 2 * high - low)
}

fn Model.review(edit self) {
  margin = @settings.margin + if second % @per_second == 0 { 0 } else { 2 }
  var red = @usual(:red), blue = @usual(:blue)
  for at, delays in [red, blue] {
    @findings[at] = if delays.is_empty() {
      :unheard
    } else if spread(delays) > @settings.max_jitter {
      :unsteady
    } else {
      :used
    }
  }

  if @findings is [some(:used), some(:used)]
      and spread(red + blue) + 2 * margin > @settings.max_hold {
    slower = if average(blue) >= average(red) { 1 } else { 0 }
    left_out = match (@copies_owed[0] - @copies_owed[1]).sign() {
      1 => 0
      -1 => 1
      else => slower
    }

    @findings[left_out] = if left_out == slower { :too_slow } else { :too_quick }
  }

  used = if @findings[0] == :used { red } else { blue }
  most_room = max(@settings.max_hold - 2 * margin - spread(used), 0)
  room = @difference.sign() * min(@difference.abs(), most_room)
  match @findings {
    [some(:used), some(:used)] => @difference = average(blue) - average(red)
    [some(:used), _] => blue = red.map(delay => delay + room)
    [_, some(:used)] => red = blue.map(delay => delay - room)
    else => return
  }

  all = (red + blue).sorted()
  @aim = all[all.size - 1] + margin
  @hold = min(margin + max(@start, @aim) - all[0], @settings.max_hold)
}

fn spread(delays: [Int]) -> Int { (delays.max() else 0) - (delays.min() else 0) }

fn average(delays: [Int]) -> Int { delays.sum() / delays.size }

// Twenty seconds of a feed. Now and then a path is cut, rerouted or jittery, and a copy is
// misnumbered or another feed's. Delays are in steps of 10 ms, so that they often meet a limit.
fn troubled_feed(edit rng: random.Rng, rate: Rate) -> List<Arrival> {
  var copies = List<Arrival>()
  per_second = rate.packets_in(second)
  for leg in Leg.all {
    var is_cut = false, delay = 10, jitter = 1
    for packet in 0..20 * per_second {
      if rng.below(3 * per_second) == 0 {
        (is_cut, delay, jitter) = (rng.below(3) == 0, rng.below(40), 1 + rng.below(4))
      }

      if is_cut { continue }
      copies.push(Arrival {
        leg,
        id: if rng.below(40) == 0 { theirs } else { ours },
        packet: if rng.below(40) == 0 { packet + rng.below(61) - 30 } else { packet },
        time: Int(rate.offset(packet)) + (delay + rng.below(jitter)) * 10 * millisecond,
      })
    }
  }

  copies.sorted_by(got => got.time)
}

test "a merger that follows agrees with a model" (seed: u32) {
  var rng = random.new(seed)
  per_second = [1, 3, 25, 30, 50][rng.below(5)]
  (rate, width) = (Rate(per_second), each(SequenceWidth.all))
  var settings = Following {
    margin: rng.below(3) * 10 * millisecond,
    expected_difference: (rng.below(41) - 20) * 10 * millisecond,
    slew_ppm: [1, 500, 33_333, 100_000][rng.below(4)],
    max_jitter: rng.below(4) * 10 * millisecond,
    max_hold: (2 + rng.below(30)) * 10 * millisecond,
  }

  (start, hold) = (110 * millisecond, 20 * millisecond)
  max_early = [0, 200 * millisecond, second][rng.below(3)]
  timing = Timing { schedule: Schedule { rate, start, first_sequence, width }, hold }
  difference = settings.expected_difference
  needed = 2 * settings.margin + difference.abs()
  if needed > settings.max_hold {
    expect Merger<Int>.following(ours, timing, settings, max_early) fails SettingsOverLimit {}
    settings.max_hold = needed
  }

  var merger = Merger<Int>.following(ours, timing, settings, max_early)
  var model = Model {
    settings,
    per_second,
    width,
    max_early,
    first_start: start,
    start,
    aim: start,
    hold,
    difference,
  }

  for payload, got in troubled_feed(edit rng, rate) {
    // Some polls are overdue.
    while rng.below(8) > 0 and merger.poll(got.time) is some(event) {
      if event is :protection(_) { continue }
      expect model.start + model.sent(model.turn) <= got.time
      expect event == model.take_turn()
    }

    if rng.below(5 * per_second) == 0 {
      shift = if rng.below(2) == 0 {
        model.aim - model.start
      } else {
        rng.below(1 << 28) - (1 << 27)
      }

      merger.nudge(shift)
      model.start += shift
    }

    sequence = model.number(got.packet)
    expect merger.receive(got.leg, got.id, sequence, payload, got.time)
      == if got.id == ours {
        model.receive(got.leg, got.packet, payload, got.time)
      } else {
        :foreign
      }

    slots = rate.packets_in(model.hold) + 1
    expect merger.next_release() == model.start + model.sent(model.turn)
    expect merger.shift_to_go() == model.aim - model.start
    expect merger.hold == model.hold and merger.ring_size() == slots
    expect merger.overflow_size() == model.first_copies.count((at, _) => at >= model.turn + slots)
    expect [merger.finding(:red), merger.finding(:blue)] == model.findings
  }
}
