// Which address space a core is in, and which others it still keeps cached pages for.
import ./flushes { FlushSet, Space }

// How many spaces one core can keep, counting the one that it's in.
pub type KeptCount = Size where it >= 1

pub const default_kept_spaces = 6

// A space that the core keeps but isn't in, and whether it has missed a flush since it left.
data Absence { space: Space, has_missed: Bool = false }

pub type KeptSpaces {
  pub readonly present: Space? = none,
  // The first `size` are its absences, from the one that it left longest ago.
  slots: List<Absence>,
  size: Size = 0,
} where size <= slots.size

pub fn KeptSpaces.new(capacity: KeptCount) -> KeptSpaces {
  KeptSpaces { slots: List.filled(capacity, Absence { space: 0 }) }
}

// Returns a space that the core now has to flush all of: the one that it came back to, if it missed
// a flush there, or the one that it dropped to make room.
pub fn KeptSpaces.switch(edit self, to: Space?) -> Space? {
  if replace(edit @present, to) is some(left) {
    @slots[@size] = Absence { space: left }
    @size += 1
  }

  space = try to
  if @find(space) is some(at) {
    return if @remove(at).has_missed { space } else { none }
  }

  if @size == @slots.size { @remove(0).space } else { none }
}

// Notes a flush to the space's users. Returns true if the core keeps that space but isn't in it.
pub fn KeptSpaces.miss_flush(edit self, space: Space) -> Bool {
  at = @find(space) else return false
  @slots[at].has_missed = true
  true
}

// Stops keeping each space that these flushes leave nothing of, unless the core is in it.
pub fn KeptSpaces.drop_flushed(edit self, flushes: FlushSet) {
  var kept: Size = 0
  for at in 0..@size {
    if flushes.covers_all_of(@slots[at].space) { continue }
    @slots[kept] = @slots[at]
    kept += 1
  }

  @size = kept
}

fn KeptSpaces.find(self, space: Space) -> Size? {
  @slots[..@size].find_where(absence => absence.space == space)
}

fn KeptSpaces.remove(edit self, at: Size) -> Absence {
  require at < @size

  removed = @slots[at]
  @size -= 1
  for later in at..@size { @slots[later] = @slots[later + 1] }
  removed
}
