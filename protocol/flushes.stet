// What a flush covers, and how any number of flushes merge into a few fixed slots.

// Names an address space, as an ASID or a PCID does.
pub type Space = u32

// The pages numbered from `start` up to `end`, which is left out.
pub data Pages { space: Space, start: u64, end: u64 } where start < end

pub type Flush = pages(Pages) | space(Space) | everything

pub fn Flush.covers(self, space: Space, page: u64) -> Bool {
  match self {
    :pages(pages) => pages.space == space and pages.start <= page < pages.end
    :space(whole) => whole == space
    :everything => true
  }
}

pub fn Flush.is_within(self, space: Space) -> Bool {
  match self {
    :pages(pages) => pages.space == space
    :space(whole) => whole == space
    :everything => false
  }
}

// Returns one flush that does just what the two do, or none if they aren't compatible.
fn merged(a: Flush, b: Flush) -> Flush? {
  claim if result is some(both) {
    every space: Space {
      every page: u64 {
        both.covers(space, page) == (a.covers(space, page) or b.covers(space, page))
      }
    }
  }

  match (a, b) {
    (:everything, _) | (_, :everything) => Flush.everything
    (:space(space), _) => if b.is_within(space) { a } else { none }
    (_, :space(space)) => if a.is_within(space) { b } else { none }
    (:pages(x), :pages(y)) => {
      if x.space != y.space or x.end < y.start or y.end < x.start { return none }
      Flush.pages(Pages { space: x.space, start: min(x.start, y.start), end: max(x.end, y.end) })
    }
  }
}

// Past a handful of separate flushes, a processor is quicker to do one wide one.
pub const flush_slots = 8

// The flushes that a core has to do.
pub type FlushSet { slots: [Flush; flush_slots], pub readonly size: Size } where size <= flush_slots

pub fn FlushSet.new() -> FlushSet { FlushSet { slots: [Flush.everything; flush_slots], size: 0 } }

pub fn FlushSet.items(self) -> [Flush] { @slots[..@size] }
pub fn FlushSet.is_empty(self) -> Bool { @size == 0 }
pub fn FlushSet.clear(edit self) { @size = 0 }

pub fn FlushSet.covers(self, space: Space, page: u64) -> Bool {
  claim result == @items().any(flush => flush.covers(space, page))

  any i in 0..@size { @slots[i].covers(space, page) }
}

// A range leaves out its `end`, so only a flush of a whole space, or more, covers the last page.
pub fn FlushSet.covers_all_of(self, space: Space) -> Bool {
  claim result == every page: u64 { @covers(space, page) }

  @covers(space, u64.max_value())
}

// Merges a flush into the set. If that takes a slot and none is free, the flush is widened to its
// whole address space, or failing that to everything. Flushing too much is slow but harmless.
pub fn FlushSet.add(edit self, flush: Flush) {
  claim @is_merge_of(old self, flush)

  if @add_exactly(flush) { return }
  if flush is :pages(pages) and @add_exactly(:space(pages.space)) { return }
  @slots[0] = :everything
  @size = 1
}

// Returns false if the set is full, and nothing in it is compatible with the flush.
fn FlushSet.add_exactly(edit self, flush: Flush) -> Bool {
  claim if result { @is_union_of(old self, flush) } else { identical(self, old self) }
  claim result or @size == flush_slots

  var grown = flush, at = 0
  while at < @size {
    invariant @size < old @size or identical(self, old self)
    invariant every space: Space {
      every page: u64 {
        (@covers(space, page) or grown.covers(space, page))
          == ((old self).covers(space, page) or flush.covers(space, page))
      }
    }

    if merged(grown, @slots[at]) is some(both) {
      grown = both
      @size -= 1
      @slots[at] = @slots[@size]
    } else {
      at += 1
    }
  }

  if @size == flush_slots { return false }
  @slots[@size] = grown
  @size += 1
  true
}

// No page of either is dropped, and none is added if the set had a free slot.
pub spec fn FlushSet.is_merge_of(self, set: FlushSet, flush: Flush) -> Bool {
  opaque

  claim if result { @size > 0 }

  keeps_every_page = every space: Space {
    every page: u64 {
      if flush.covers(space, page) or set.covers(space, page) { @covers(space, page) }
    }
  }

  @size > 0 and keeps_every_page and (set.size == flush_slots or @is_union_of(set, flush))
}

pub spec fn FlushSet.is_union_of(self, set: FlushSet, flush: Flush) -> Bool {
  every space: Space {
    every page: u64 {
      @covers(space, page) == (set.covers(space, page) or flush.covers(space, page))
    }
  }
}
