// The events that are to come. Each has a slot of its own, so it can be moved in place, and no
// stale copy of it is left to skip. This is a tournament tree: a node holds the earlier of its
// children.

// The time of an empty slot.
pub const end_of_time = Int.max_value()

pub data Event { time: Int, slot: Size }

pub type Agenda {
  // A node has its time above its slot, so that one comparison orders two events without a branch.
  nodes: List<i128>,
  // The slot that was last popped is usually set again at once, so it's emptied only if it wasn't.
  popped: Size? = none,
}

fn node(slot: Size, time: Int) -> i128 { (i128(time) << 64) | i128(slot) }

pub fn Agenda.new(slot_count: Size) -> Agenda {
  Agenda { nodes: List.filled(2 * slot_count, node(0, end_of_time)) }
}

// Sets the slot's event, in place of any that it had.
pub fn Agenda.set(edit self, slot: Size, time: Int) {
  if @popped == slot { @popped = none }
  var at = @nodes.size / 2 + slot, winner = node(slot, time)
  @nodes[at] = winner
  while at > 1 {
    winner = min(winner, @nodes[at ^ 1])
    at >>= 1
    @nodes[at] = winner
  }
}

// Removes the earliest event. The lowest slot wins a tie.
pub fn Agenda.pop(edit self) -> Event? {
  if @popped is some(slot) { @set(slot, end_of_time) }
  first = Event { time: Int(@nodes[1] >> 64), slot: Int.wrap(@nodes[1]) }
  if first.time == end_of_time { return none }
  @popped = first.slot
  first
}
