import ../tests/helpers { pages }

fn after_adding(flushes: [Flush]) -> List<Flush> {
  var set = FlushSet.new()
  for flush in flushes { set.add(flush) }
  copy set.items()
}

test "a flush covers its own pages and no others" {
  expect [u64(1), 2, 3, 4].filter(page => pages(2, 4).covers(1, page)) == [2, 3]
  expect not pages(2, 4).covers(2, 2) and not Flush.space(1).covers(2, 2)
  expect Flush.space(1).covers(1, u64.max_value()) and Flush.everything.covers(2, 2)
}

test merged {
  pages(0, 4), pages(2, 6)           => pages(0, 6)
  pages(4, 6), pages(0, 4)           => pages(0, 6)
  pages(0, 4), pages(5, 6)           => none
  pages(0, 4), pages(0, 4, space: 2) => none
  pages(0, 4), :space(1)             => Flush.space(1)
  :space(2), pages(0, 4)             => none
  :space(1), :space(2)               => none
  :space(1), :everything             => Flush.everything
}

test "a range that fills a gap joins both of its neighbors" {
  expect after_adding([pages(0, 2), pages(4, 6), pages(2, 4)]) == [pages(0, 6)]
}

test "a full set widens only the address space that overflowed it" {
  scattered = List.filled_by(flush_slots, i => pages(u64(2 * i), u64(2 * i + 1)))
  expect after_adding(scattered) == scattered
  expect after_adding([pages(0, 1, space: 2)].list() + scattered)
    == [pages(0, 1, space: 2), Flush.space(1)]
}

test "one address space too many becomes a flush of everything" {
  spaces = List.filled_by(flush_slots, i => Flush.space(u32(i)))
  expect after_adding(spaces) == spaces
  expect after_adding(spaces + [each(pages(0, 1, space: 99), Flush.space(99))])
    == [Flush.everything]
}

test "no two flushes that could be merged are left apart" (ranges: List<(u8, u8, u8)>) {
  flushes = after_adding(
    ranges.map(((space, start, size)) => pages(start % 32, start % 32 + size % 4 + 1, space % 3))
  )

  for i, a in flushes {
    for b in flushes[..i] { expect merged(a, b) is none }
  }
}
