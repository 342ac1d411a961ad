// Their tags have 2, 4, 8, 16, 32 and 64 bits. The last would need more, so its slots shrink.
fn ladder_of_each_width() -> Ladder {
  each(
    Ladder([8], []),
    Ladder.binary(8, 16),
    Ladder.binary(8, 256),
    Ladder.fibonacci(8, 13, 1000),
    Ladder.weighted(1501, 100_000),
    Ladder.binary((1 << 40) + 1, 1 << 43),
    Ladder(List.filled_by(5000, n => (1 << 51) + 12_345 + n), []),
  )
}

test "each tag reads back, and leaves its neighbors alone" {
  ladder = ladder_of_each_width()
  size = ladder.sizes[0]
  top = ladder.sizes.size - 1
  last_way = Size.of(ladder.ways.size - 1)

  var tags = Tags(ladder, 20 * size)
  for n in 0..20 { tags.add(n * size, top, last_way) }
  tags.set_mark(3 * size, true)
  tags.set_rung(5 * size, 0)
  tags.remove(7 * size)

  for n in 0..=20 {
    is_gone = n == 7 or n == 20
    rung = if n == 5 { 0 } else { top }
    expect tags.rung_at(n * size) == if is_gone { none } else { some(rung) }
    expect tags.is_marked(n * size, top) == (n == 3)
    expect tags.cut_at(n * size) == if is_gone { none } else { last_way }
  }

  for n in 1..20 {
    expect tags.rung_at(n * size - 1) is none and tags.rung_at(n * size + 1) is none
  }
}

test "a search finds the first marked block of just the rung that it's given" {
  ladder = ladder_of_each_width()
  size = ladder.sizes[0]
  count = min(300, Size.largest() / size)

  var tags = Tags(ladder, count * size)
  for n in 0..count {
    rung = n % ladder.sizes.size
    tags.add(n * size, rung, none)
    tags.set_mark(n * size, rung != 0)
  }

  for group in 0..tags.group_count() { expect tags.first_marked_in(group, 0) is none }
  for n in reverse 0..count {
    tags.set_rung(n * size, 0)
    tags.set_mark(n * size, true)
    expect tags.first_marked_in(tags.group_of(n * size), 0) == n * size
  }
}
