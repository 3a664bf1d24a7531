import random
import ../tests/helpers { pages }
import ./flushes { Flush }

fn KeptSpaces.absences(self) -> List<Space> {
  @slots[..@size].map(kept => kept.space).filter(space => @present != space)
}

fn after_visiting(capacity: KeptCount, spaces: [Space?]) -> KeptSpaces {
  var kept = KeptSpaces.new(capacity)
  for space in spaces { _ = kept.switch(space) }
  kept
}

// What each of these switches has to flush.
fn flushed_by(capacity: KeptCount, spaces: List<Space?>) -> List<Space?> {
  var kept = KeptSpaces.new(capacity)
  spaces.map(space => kept.switch(space))
}

test flushed_by {
  1, [1, 1, none, 1, 2]       => [none, none, none, none, 1]
  1, [0, none, none, 2]       => [none, none, none, 0]
  2, [1, 2, 3, 1]             => [none, none, 1, 2]
  2, [1, 2, 1, 3]             => [none, none, none, 2]
  2, [1, none, 2, none, 1, 2] => [none, none, none, none, none, none]
  3, [1, 2, 3, 2, 4, 5, 6]    => [none, none, none, none, 1, 3, 2]
}

test "only a space that's kept and left can miss a flush" {
  var kept = after_visiting(2, [1, 2, 3])
  expect [Space(0), 1, 2, 3].filter(space => kept.miss_flush(space)) == [2]
}

test "coming back flushes once, however many were missed" {
  var kept = after_visiting(3, [1, 2, none])
  for _ in 0..each(1, 3) { expect kept.miss_flush(1) }
  expect kept.switch(2) is none and kept.switch(1) == 1
  expect kept.switch(2) is none and kept.switch(1) is none
}

// The spaces that a core in 4, which came by 1, 2 and 3, is absent from after these flushes.
fn absences_after(flushes: List<Flush>) -> List<Space> {
  var kept = after_visiting(4, [1, 2, 3, 4]), set = FlushSet.new()
  for flush in flushes { set.add(flush) }
  kept.drop_flushed(set)
  expect kept.present == 4
  kept.absences()
}

test absences_after {
  [:space(1)]                       => [2, 3]
  [:space(2), :space(4), :space(5)] => [1, 3]
  [:everything]                     => []
  [pages(0, u64.max_value())]       => [1, 2, 3]
}

test "many spaces, in any order, are kept just as a list by age keeps them" (seed: u32) {
  var rng = random.new(seed)
  capacity = 1 + rng.below(40)
  spaces = List.filled_by(capacity + 5, _ => u32(rng.below(1 << 32))) + [0, u32.max_value()]
  var kept = KeptSpaces.new(capacity), by_age = List<Space>(), missed = Set<Space>()
  for _ in 0..500 {
    space = spaces[rng.below(spaces.size)]
    choice = rng.below(200)
    if choice < 10 {
      expect kept.switch(none) is none
    } else if choice < 120 {
      var stale: Space? = if missed.has(space) { space } else { none }
      by_age.retain(other => other != space)
      if by_age.size == capacity { stale = by_age.remove(0) }
      by_age.push(space)
      expect kept.switch(space) == stale
    } else if choice < 180 {
      is_absent = by_age.has(space) and kept.present != space
      if is_absent { missed.add(space) }
      expect kept.miss_flush(space) == is_absent
    } else {
      var set = FlushSet.new()
      set.add(if choice == 180 { :everything } else { :space(space) })
      kept.drop_flushed(set)
      by_age.retain(other => kept.present == other or not set.covers(other, 0))
    }

    missed.retain(other => by_age.has(other) and kept.present != other)
    expect kept.absences() == by_age.filter(other => kept.present != other).sorted()
  }
}
