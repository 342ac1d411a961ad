data TagCase { size: Size, kinds: Size, roles: Size, is_narrow: Bool }
  where size > 0 and 1 <= roles <= kinds <= 1 << 32

fn each_case() -> TagCase {
  each(
    TagCase { size: 8, kinds: 1, roles: 1, is_narrow: true },
    TagCase { size: 13, kinds: 30, roles: 3, is_narrow: true },
    // The first of these uses every last value of 16 bits.
    TagCase { size: 17, kinds: 255, roles: 8, is_narrow: true },
    TagCase { size: 17, kinds: 256, roles: 8, is_narrow: false },
    TagCase { size: 1501, kinds: 60, roles: 6, is_narrow: false },
    TagCase { size: (1 << 40) + 1, kinds: 9, roles: 3, is_narrow: false },
    // This would need more bits than a Size has, so its slots shrink.
    TagCase { size: (1 << 51) + 12_345, kinds: 5000, roles: 1000, is_narrow: false },
  )
}

fn TagCase.shape(self) -> Shape { Shape { is_narrow: @is_narrow, height: 1 } }
fn TagCase.tags(self, blocks: Size) -> Tags { Tags([@size], blocks * @size, @kinds, @roles) }

test "each tag reads back, and leaves its neighbors alone" {
  case = each_case()
  (size, shape, last) = (case.size, case.shape(), case.kinds - 1)
  var tags = case.tags(blocks: 20), places: List<Place> = [0]
  expect tags.is_narrow == case.is_narrow

  for n in 1..20 {
    role = u32((case.roles - 1) * (n % 2))
    places.push(tags.cut(shape, places[n - 1], after: tags.place_of(size), role))
  }

  for place in places { tags.set_used(shape, place, tags.state_of(last)) }
  tags.set_free(shape, places[3], tags.state_of(last), signpost: 0)
  tags.set_used(shape, places[5], tags.state_of(0))
  expect tags.join(shape, places[7]) == case.roles - 1
  expect tags.join(shape, places[8]) == 0

  for n, place in places {
    is_gone = n == 7 or n == 8
    piece = Piece { place, kind: if n == 5 { 0 } else { last } }
    expect tags.used_at(n * size) == if is_gone or n == 3 { none } else { some(piece) }
    if is_gone { expect tags.free_at(n * size) is none }
    if n == 3 { expect tags.free_at(n * size) == piece }

    found = tags.find_free(shape, tags.place_of(n * size), tags.state_of(last))
    expect found == if n == 3 { some(place) } else { none }
    expect tags.find_free(shape, place, no_state) is none
  }

  expect tags.used_at(20 * size) is none
  for n in 0..=20 {
    for offset in [n * size - 1, n * size + 1] {
      expect tags.used_at(offset) is none and tags.free_at(offset) is none
    }
  }
}

test "a signpost leads to its block, and is never taken for one" {
  case = each_case()
  shape = case.shape()
  var tags = case.tags(blocks: min(300, Size.largest() / case.size))
  place = tags.place_of(case.size)
  slot = tags.slot_of(place)
  for signpost in 0..256 {
    tags.set_free(shape, place, tags.state_of(0), u8(signpost))
    expect tags.follow_signpost(shape, slot + signpost) == slot
    expect tags.occupy(shape, slot) == Piece { place, kind: 0 }

    lookalike = tags.offset_of(tags.place_in(slot + signpost, signpost))
    if signpost > 0 {
      expect tags.used_at(lookalike) is none and tags.free_at(lookalike) is none
    }
  }
}
