// Their tags have 2, 4, 8, 16, 32 and 64 bits. The last would need more, so its slots shrink.
fn ladder_of_each_width() -> Ladder {
  each(
    Ladder([8], []),
    Ladder.binary(8, 16),
    Ladder.binary(8, 256),
    Ladder.fibonacci(8, 13, 1000),
    Ladder.weighted(1501, 100_000),
    Ladder.binary((1 << 40) + 1, 1 << 43),
    Ladder(List.filled_by(5000, n => (1 << 51) + 12_345 + n), []),
  )
}

test "each tag reads back, and leaves its neighbors alone" {
  ladder = ladder_of_each_width()
  size = ladder.sizes[0]
  top = State { rung: ladder.sizes.size - 1, is_free: true }
  last_way = Size.of(ladder.ways.size - 1)

  var tags = Tags(ladder, 20 * size)
  for n in 0..20 { tags.add(n * size, top, last_way) }
  tags.set_state(5 * size, State { rung: 0, is_free: false })
  tags.remove(7 * size)

  for n in 0..=20 {
    is_gone = n == 7 or n == 20
    state = if n == 5 { State { rung: 0, is_free: false } } else { top }
    expect tags.state_at(n * size) == if is_gone { none } else { some(state) }
    expect tags.cut_at(n * size) == if is_gone { none } else { last_way }
  }

  for n in 1..20 {
    expect tags.state_at(n * size - 1) is none and tags.state_at(n * size + 1) is none
  }
}

test "a search finds the first free block of just the rung that it's given" {
  ladder = ladder_of_each_width()
  size = ladder.sizes[0]
  count = min(300, Size.largest() / size)

  var tags = Tags(ladder, count * size)
  for n in 0..count {
    rung = n % ladder.sizes.size
    tags.add(n * size, State { rung, is_free: rung != 0 }, none)
  }

  for group in 0..tags.group_count() { expect tags.first_free_in(group, 0) is none }
  for n in reverse 0..count {
    tags.set_state(n * size, State { rung: 0, is_free: true })
    expect tags.first_free_in(tags.group_of(n * size), 0) == n * size
  }
}
