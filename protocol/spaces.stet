// Which address space a core is in, and which others it still keeps cached pages for.
import cost
import ./flushes { FlushSet, Space }

// How many spaces one core can keep, counting the one that it's in.
pub type KeptCount = Size where it >= 1

pub const default_kept_spaces = 6

// A space that the core keeps but isn't in, and whether it has missed a flush since it left.
data Absence { space: Space, has_missed: Bool = false }

pub type KeptSpaces {
  pub readonly present: Space? = none,
  // The first `size` are its absences, from the one that it left longest ago.
  slots: List<Absence>,
  size: Size = 0,
} where size <= slots.size
  // It keeps no more spaces than it may, and none of them twice.
  claim @size + Int(@present is not none) <= @slots.size and @slots.size > 0
  claim every i in 0..@size {
    @slots[i].space != @present and every j in 0..i { @slots[j].space != @slots[i].space }
  }

pub spec fn KeptSpaces.is_absent_from(self, space: Space) -> Bool {
  any i in 0..@size { @slots[i].space == space }
}

pub spec fn KeptSpaces.has_missed(self, space: Space) -> Bool {
  any i in 0..@size { @slots[i].space == space and @slots[i].has_missed }
}

pub spec fn KeptSpaces.keeps(self, space: Space) -> Bool {
  @present == space or @is_absent_from(space)
}

// Whether the core still keeps this space if it did, and still knows if it missed a flush there.
pub spec fn KeptSpaces.remembers(self, was: KeptSpaces, space: Space) -> Bool {
  (if was.keeps(space) { @keeps(space) }) and (if was.has_missed(space) { @has_missed(space) })
}

// Whether all that has changed is that the core, if it's absent from this space, has missed a
// flush.
pub spec fn KeptSpaces.has_missed_one_more(self, was: KeptSpaces, space: Space) -> Bool {
  @present == was.present
    and @has_missed(space) == was.is_absent_from(space)
    and every other: Space { @remembers(was, other) }
}

pub fn KeptSpaces.new(capacity: KeptCount) -> KeptSpaces {
  claim result.present is none

  KeptSpaces { slots: List.filled(capacity, Absence { space: 0 }) }
}

// Returns a space that the core now has to flush all of: the one that it came back to, if it missed
// a flush there, or the one that it dropped to make room.
pub fn KeptSpaces.switch(edit self, to: Space?) -> Space? {
  claim @present == to
  claim every space: Space { result == space or @remembers(old self, space) }

  if @present.take() is some(left) {
    @slots[@size] = Absence { space: left }
    @size += 1
  }

  space = try to
  var stale: Space? = none
  if @find(space) is some(at) {
    if @remove(at).has_missed { stale = space }
  } else if @size == @slots.size {
    stale = @remove(0).space
  }

  @present = space
  stale
}

// Notes a flush to the space's users. Returns true if the core keeps that space but isn't in it.
pub fn KeptSpaces.miss_flush(edit self, space: Space) -> Bool {
  claim result == (old self).is_absent_from(space) and @has_missed_one_more(old self, space)
  claim cost.steps() <= 64

  at = @find(space) else return false
  @slots[at].has_missed = true
  true
}

// Stops keeping each space that these flushes leave nothing of, unless the core is in it.
pub fn KeptSpaces.drop_flushed(edit self, flushes: FlushSet) {
  claim @present == old @present
  claim every space: Space { flushes.covers_all_of(space) or @remembers(old self, space) }
  claim if flushes.items().all(flush => flush is :pages(_)) { cost.steps() <= 64 }

  for at in reverse 0..@size {
    if flushes.covers_all_of(@slots[at].space) { _ = @remove(at) }
  }
}

fn KeptSpaces.find(self, space: Space) -> Size? {
  @slots[..@size].find_where(absence => absence.space == space)
}

fn KeptSpaces.remove(edit self, at: Size) -> Absence {
  require at < @size
  claim result == old @slots[at] and not @is_absent_from(result.space)
  claim @size == old @size - 1 and @slots.size == old @slots.size and @present == old @present
  claim every i in 0..@size { @slots[i] == old @slots[i + Int(i >= at)] }
  claim every space: Space { space == result.space or @remembers(old self, space) }

  removed = @slots[at]
  @size -= 1
  for later in at..@size { @slots[later] = @slots[later + 1] }
  removed
}
