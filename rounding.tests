test "it agrees with a search of the whole ladder" (unsorted: List<Size>, other: Int) {
  sizes = unsorted.sorted()
  rounding = Rounding(sizes)
  for request in [other, 0] + sizes.flat_map(size => [size - 1, size, size + 1]) {
    expected = if request < 0 { none } else { sizes.find_where(size => size >= request) }
    expect rounding.rung_for(sizes, request) == expected
  }
}
