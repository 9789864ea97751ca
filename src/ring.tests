test "an item beyond the slots moves in when its slot comes free" {
  var ring = Ring<Text>.new(2)
  ring.put(2, "c")
  ring.put(0, "a")
  expect ring.overflow_size() == 1
  expect ring.advance() == "a"
  expect ring.overflow_size() == 0
  expect ring.advance() is none
  expect ring.advance() == "c"
}

test "items that no longer fit wait in the overflow, until the ring grows again" {
  var ring = Ring<Text>.new(3)
  _ = ring.advance()
  for index, item in ["a", "b", "c"] { ring.put(index + 1, item) }
  ring.resize(1)
  expect ring.capacity() == 1 and ring.overflow_size() == 2
  ring.resize(4)
  expect ring.capacity() == 4 and ring.overflow_size() == 0
  for item in ["a", "b", "c"] { expect ring.advance() == item }
}

type Capacity = Int where 1 <= it <= 5
type Ahead = Int where 0 <= it < 12
type Step = put(Ahead, u8) | advance | resize(Capacity)

test "a ring behaves like a Map" (at_first: Capacity, steps: List<Step>) {
  var ring = Ring<u8>.new(at_first), model = Map<Int, u8>(), next = 0, capacity = at_first
  for step in steps {
    match step {
      :put(ahead, item) => {
        ring.put(next + ahead, item)
        model[next + ahead] = item
      }
      :advance => {
        expect ring.advance() == model.swap_remove(next)
        next += 1
      }
      :resize(slots) => {
        ring.resize(slots)
        capacity = slots
      }
    }

    for index in next - 2..next + 14 { expect ring.get(index) == model.get(index) }
    expect ring.overflow_size() == model.count((index, _) => index >= next + capacity)
  }
}
