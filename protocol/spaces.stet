// Which address space a core is in, and which others it still keeps cached pages for.
import ./flushes { FlushSet, Space }

// How many spaces one core can keep, counting the one that it's in.
pub type KeptCount = Size where it >= 1

pub const default_kept_spaces = 6

// A space that the core keeps, and whether it has missed a flush since it left. `entered` is the
// number of its latest switch there.
data Kept { entered: Int, space: Space, has_missed: Bool = false }

pub type KeptSpaces {
  pub readonly present: Space? = none,
  // The first `size` are in use. They're sorted by space, so that a flush can search by halves.
  slots: List<Kept>,
  size: Size = 0,
  switch_count: Int = 0,
} where size <= slots.size
  claim @slots.size > 0
  claim every i in 0..@size {
    every j in 0..i { @slots[j].space < @slots[i].space }
  }

  // It keeps the space that it's in, and has missed no flush there.
  claim if @present is some(space) { @keeps(space) and not @has_missed(space) }

pub spec fn KeptSpaces.keeps(self, space: Space) -> Bool {
  any i in 0..@size { @slots[i].space == space }
}

pub spec fn KeptSpaces.has_missed(self, space: Space) -> Bool {
  any i in 0..@size { @slots[i].space == space and @slots[i].has_missed }
}

pub spec fn KeptSpaces.is_absent_from(self, space: Space) -> Bool {
  @keeps(space) and @present != space
}

// Whether the core still keeps this space if it did, and still knows if it missed a flush there.
pub spec fn KeptSpaces.remembers(self, was: KeptSpaces, space: Space) -> Bool {
  (if was.keeps(space) { @keeps(space) }) and (if was.has_missed(space) { @has_missed(space) })
}

// Whether all that has changed is that the core, if it's absent from this space, has missed a
// flush.
pub spec fn KeptSpaces.has_missed_one_more(self, was: KeptSpaces, space: Space) -> Bool {
  @present == was.present
    and @has_missed(space) == was.is_absent_from(space)
    and every other: Space { @remembers(was, other) }
}

pub fn KeptSpaces.new(capacity: KeptCount) -> KeptSpaces {
  claim result.present is none

  KeptSpaces { slots: List.filled(capacity, Kept { entered: 0, space: 0 }) }
}

// Returns a space that the core now has to flush all of: the one that it came back to, if it missed
// a flush there, or the one that it dropped to make room.
pub fn KeptSpaces.switch(edit self, to: Space?) -> Space? {
  claim @present == to
  claim every space: Space { result == space or @remembers(old self, space) }

  @present = none
  space = try to
  @switch_count += 1
  entry = Kept { entered: @switch_count, space }
  var stale: Space? = none
  if @find(space) is some(at) {
    if replace(edit @slots[at], entry).has_missed { stale = space }
  } else {
    if @size == @slots.size {
      oldest = @slots.find_min_by(kept => kept.entered) else panic("a core has a slot")
      stale = @remove(oldest).space
    }

    @insert(entry)
  }

  @present = space
  stale
}

// Notes a flush to the space's users. Returns true if the core keeps that space but isn't in it.
pub fn KeptSpaces.miss_flush(edit self, space: Space) -> Bool {
  claim result == (old self).is_absent_from(space) and @has_missed_one_more(old self, space)

  at = @find(space) else return false
  if @present == space { return false }
  @slots[at].has_missed = true
  true
}

// Stops keeping each space that these flushes leave nothing of, unless the core is in it.
pub fn KeptSpaces.drop_flushed(edit self, flushes: FlushSet) {
  claim @present == old @present
  claim every space: Space { flushes.covers_all_of(space) or @remembers(old self, space) }

  for flush in flushes.items() {
    match flush {
      :pages(_) => {}
      :space(space) => if @present != space and @find(space) is some(at) { _ = @remove(at) }
      :everything => for at in reverse 0..@size {
        if @present != @slots[at].space { _ = @remove(at) }
      }
    }
  }
}

fn KeptSpaces.find(self, space: Space) -> Size? {
  claim if result is some(at) {
    at < @size and @slots[at].space == space
  } else {
    not @keeps(space)
  }

  // A handful are quicker to look through than to search by halves.
  if @size <= 8 {
    return @slots[..@size].find_where(kept => kept.space == space)
  }

  at = @place_for(space)
  if at < @size and @slots[at].space == space { at } else { none }
}

// Returns the slot that has this space, or where it would be inserted.
fn KeptSpaces.place_for(self, space: Space) -> Size {
  claim result <= @size and every i in 0..@size { (@slots[i].space < space) == (i < result) }

  @slots[..@size].partition_point(kept => kept.space < space)
}

fn KeptSpaces.insert(edit self, entry: Kept) {
  proved require @size < @slots.size and not @keeps(entry.space)
  claim @keeps(entry.space) and @has_missed(entry.space) == entry.has_missed
  claim @present == old @present and every space: Space { @remembers(old self, space) }

  at = @place_for(entry.space)
  @slots.copy_items(at, at + 1, @size - at)
  @slots[at] = entry
  @size += 1
  prove every i in 0..old @size { @slots[i + Int(i >= at)] == old @slots[i] }
}

fn KeptSpaces.remove(edit self, at: Size) -> Kept {
  require at < @size
  proved require @present != @slots[at].space
  claim result == old @slots[at] and not @keeps(result.space)
  claim @size == old @size - 1 and @slots.size == old @slots.size and @present == old @present
  claim every i in 0..@size { @slots[i] == old @slots[i + Int(i >= at)] }
  claim every space: Space { space == result.space or @remembers(old self, space) }

  removed = @slots[at]
  @size -= 1
  @slots.copy_items(at + 1, at, @size - at)
  removed
}
