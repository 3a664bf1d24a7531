// The events that are to come. Each has a slot of its own, so it can be moved in place, and no
// stale copy of it is left to skip. This is a tournament tree: a node holds the earlier of its
// children.

// The time of an empty slot.
pub const end_of_time = Int.max_value()

pub data Event { time: Int, slot: Size }

pub type Agenda { nodes: List<Event> }

pub fn Agenda.new(slot_count: Size) -> Agenda {
  var leaves = 1
  while leaves < slot_count { leaves *= 2 }
  Agenda { nodes: List.filled(2 * leaves, Event { time: end_of_time, slot: 0 }) }
}

// Sets the slot's event, in place of any that it had.
pub fn Agenda.set(edit self, slot: Size, time: Int) {
  var at = @nodes.size / 2 + slot
  @nodes[at] = Event { time, slot }
  while at > 1 {
    left = at & ~1
    winner = @nodes[left + Int(@nodes[left + 1].time < @nodes[left].time)]
    at >>= 1
    if @nodes[at] == winner { return }
    @nodes[at] = winner
  }
}

// Removes the earliest event. The lowest slot wins a tie.
pub fn Agenda.pop(edit self) -> Event? {
  first = @nodes[1]
  if first.time == end_of_time { return none }
  @set(first.slot, end_of_time)
  first
}
