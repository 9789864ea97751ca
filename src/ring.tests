test "an item beyond the slots moves in when its slot comes free" {
  var ring = Ring<Text>.new(2)
  ring.put(2, "c")
  ring.put(0, "a")
  expect ring.overflow_size() == 1
  expect ring.advance() == "a"
  expect ring.overflow_size() == 0
  expect ring.advance() is none
  expect ring.advance() == "c"
}

type Capacity = Int where 1 <= it <= 5
type Ahead = Int where 0 <= it < 12
type Step = put(Ahead, u8) | advance

test "it behaves like a Map" (capacity: Capacity, steps: List<Step>) {
  var ring = Ring<u8>.new(capacity), model = Map<Int, u8>(), next = 0
  for step in steps {
    match step {
      :put(ahead, item) => {
        ring.put(next + ahead, item)
        model[next + ahead] = item
      }
      :advance => {
        expect ring.advance() == model.swap_remove(next)
        next += 1
      }
    }

    for index in next - 2..next + 14 { expect ring.get(index) == model.get(index) }
    expect ring.overflow_size() == model.count((index, _) => index >= next + capacity)
  }
}
