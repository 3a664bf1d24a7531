type Change = set(u8, u8) | pop

test "an agenda agrees with a list that's searched each time" (changes: List<Change>) {
  slot_count = each(1, 2, 5, 8)
  var agenda = Agenda.new(slot_count), events = List<Event>()
  for change in changes + List.filled(slot_count + 1, Change.pop) {
    match change {
      :set(slot, time) => {
        event = Event { time: time % 4, slot: slot % slot_count }
        agenda.set(event.slot, event.time)
        events.retain(other => other.slot != event.slot)
        events.push(event)
      }
      :pop => {
        events.sort_by(event => (-event.time, -event.slot))
        expect agenda.pop() == events.pop()
      }
    }
  }
}
