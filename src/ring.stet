// Holds items by index, and gives them up in order.
//
// The ring has a slot for each of the next few indexes. Its size needn't be a power of two, which
// could double its memory. An item beyond the slots waits in the overflow until its slot comes
// free, so a path that suddenly gets faster loses nothing, and a stray index costs only one entry.

pub type Ring<T: Owned> {
  slots: List<T?>,
  overflow: Map<Int, T>,
  pub readonly next: Int,  // The index that `advance` gives up next.
  head: Size,              // That index's slot.
} where head < slots.size, next >= 0
  claim every index, _ in @overflow { index >= @next + @slots.size }

pub fn Ring.new(capacity: Size) -> Ring<T> {
  require capacity > 0
  claim result.capacity() == capacity and result.next == 0 and result.overflow_size() == 0
  claim every index: Int { result.get(index) is none }

  Ring { slots: List<T?>.filled_by(capacity, _ => none), overflow: Map(), next: 0, head: 0 }
}

pub fn Ring.capacity(self) -> Size { @slots.size }

pub fn Ring.overflow_size(self) -> Size { @overflow.size }

pub fn Ring.get(self, index: Int) -> edit T? {
  if index < @next { return none }
  ahead = index - @next
  if ahead < @slots.size { try @slots[@slot_of(ahead)] } else { @overflow.get(index) }
}

pub fn Ring.put(edit self, index: Int, take item: T) {
  require index >= @next
  claim identical(@get(index), some(old item))
  claim every other: Int {
    other == index or identical(@get(other), (old self).get(other))
  }

  claim @next == old @next and @capacity() == (old self).capacity()
  claim if index - @next < @capacity() { @overflow_size() == (old self).overflow_size() }

  ahead = index - @next
  if ahead < @slots.size { @slots[@slot_of(ahead)] = item } else { @overflow[index] = item }
}

// Moves past the next index, and returns its item if there is one.
pub fn Ring.advance(edit self) -> T? {
  claim identical(result, (old self).get(old @next))
  claim every index: Int {
    index < @next or identical(@get(index), (old self).get(index))
  }

  claim @next == old @next + 1 and @capacity() == (old self).capacity()
  claim @overflow_size() <= (old self).overflow_size()

  item = @slots[@head].take()
  if not @overflow.is_empty() { @slots[@head] = @overflow.swap_remove(@next + @slots.size) }
  @head = if @head + 1 == @slots.size { 0 } else { @head + 1 }
  @next += 1
  item
}

// Changes the number of slots. Items move to or from the overflow, and none is lost. No spare
// memory is kept.
pub fn Ring.resize(edit self, capacity: Size) {
  require capacity > 0
  claim every index: Int { identical(@get(index), (old self).get(index)) }
  claim @next == old @next and @capacity() == capacity

  if capacity == @slots.size { return }
  @slots.rotate_left(@head)
  @head = 0
  if capacity > @slots.size { @slots.reserve_exact(capacity - @slots.size) }
  while @slots.size != capacity {
    invariant every index: Int { identical(@get(index), (old self).get(index)) }

    if @slots.size < capacity {
      @slots.push(@overflow.swap_remove(@next + @slots.size))
    } else if @slots.pop() is some(some(item)) {
      @overflow[@next + @slots.size] = item
    }
  }

  @slots.shrink_to_fit()
}

fn Ring.slot_of(self, ahead: Size) -> Size {
  require ahead < @slots.size

  slot = @head + ahead
  if slot < @slots.size { slot } else { slot - @slots.size }
}
