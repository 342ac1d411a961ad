test "it agrees with a search of the whole ladder" (unsorted: List<Size>, other: Int) {
  sizes = unsorted.sorted()
  rounding = Rounding(sizes)
  for request in [other, 0] + sizes.flat_map(size => [size - 1, size, size + 1]) {
    expected = if request < 0 { none } else { sizes.find_where(size => size >= request) }
    expect rounding.rung_for(sizes, request) == expected
  }
}

test "the search takes over where the table ends" {
  step = each(1, 7, 8, 89, 2047, 2048)
  sizes = List<Size>.filled_by(300, n => (n + 1) * step)
  rounding = Rounding(sizes)
  for request in 0..2200 {
    expect rounding.rung_for(sizes, request) == sizes.find_where(size => size >= request)
  }
}
