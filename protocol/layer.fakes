// Resets the counts and the unused slots, which nothing reads. Two layers that got to one state by
// different routes are then equal, so a search of all states visits it once.
pub fn forget_history(edit layer: Layer) {
  layer.counts = Counts {}
  rewind(edit layer.interrupts, 0)
  rewind(edit layer.nudges, 0)
  rewind(edit layer.stoppers, 0)
  for edit state in layer.cores {
    rewind(edit state.calls, blank_entry)
    rewind(edit state.blocked.senders, 0)
    rewind(edit state.flush_waiters, 0)
    if state.flushes.is_empty() { state.flushes = FlushSet.new() }
  }
}

fn rewind<T: Plain>(edit ring: Ring<T>, blank: T) {
  var fresh = Ring<T>.new(ring.capacity(), blank)
  while ring.pop() is some(item) { fresh.push(item) }
  ring = fresh
}
