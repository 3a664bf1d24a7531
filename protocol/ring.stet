// A first-in, first-out queue whose entries are all allocated when it's made.

pub type Ring<T: Plain> { slots: List<T>, head: Size, pub readonly size: Size }
  where head < slots.size and size <= slots.size

// `blank` fills the unused slots, and is never returned.
pub fn Ring.new(capacity: Size, blank: T) -> Ring<T> {
  require capacity > 0
  claim result.size == 0 and result.capacity() == capacity

  Ring { slots: List.filled(capacity, blank), head: 0, size: 0 }
}

pub fn Ring.capacity(self) -> Size { @slots.size }
pub fn Ring.is_empty(self) -> Bool { @size == 0 }
pub fn Ring.is_full(self) -> Bool { @size == @slots.size }

// Returns the item that has `position` others ahead of it.
pub fn Ring.at(self, position: Size) -> T {
  require position < @size

  @slots[@slot_of(position)]
}

// What's queued, oldest first.
pub spec fn Ring.items(self) -> [T] {
  opaque

  claim result.size == @size

  (@slots[@head..] + @slots[..@head])[..@size]
}

pub fn Ring.push(edit self, item: T) {
  require not @is_full()
  claim identical(@items(), (old self).items() + [item])
  claim @size == old @size + 1 and @capacity() == (old self).capacity()
  claim identical(@at(old @size), item)
  claim every i in 0..old @size { identical(@at(i), (old self).at(i)) }

  slot = @slot_of(@size)
  @slots[slot] = item
  @size += 1
}

pub fn Ring.pop(edit self) -> T? {
  claim if result is some(item) {
    identical((old self).items(), [item] + @items())
  } else {
    identical(self, old self)
  }

  claim @capacity() == (old self).capacity()
  claim if old @size == 0 {
    result is none and @size == 0
  } else {
    identical(result, some((old self).at(0))) and @size == old @size - 1
  }

  claim every i in 0..@size { identical(@at(i), (old self).at(i + 1)) }

  if @size == 0 { return none }
  item = @slots[@head]
  @head = @slot_of(1)
  @size -= 1
  item
}

// This subtracts where `%` would divide, so any capacity is as fast as a power of two.
fn Ring.slot_of(self, position: Size) -> Size {
  require position <= @slots.size

  slot = @head + position
  if slot < @slots.size { slot } else { slot - @slots.size }
}
