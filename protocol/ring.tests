type Change = push(u8) | pop

test "a ring behaves like a list with a limit" (changes: List<Change>) {
  capacity = each(1, 2, 3)
  var ring = Ring<u8>.new(capacity, 0), list = List<u8>()
  for change in changes {
    match change {
      :push(item) => if list.size < capacity {
        ring.push(item)
        list.push(item)
      }
      :pop => {
        expect ring.pop() == list.first()
        if not list.is_empty() { list.remove(0) }
      }
    }

    expect ring.is_full() == (list.size == capacity) and ring.is_empty() == list.is_empty()
    expect List.filled_by(ring.size, i => ring.at(i)) == list
  }
}
