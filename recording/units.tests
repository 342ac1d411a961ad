test "a finer unit is tried only if the peak has made the first one larger" {
  expect units_to_try(peak: 0, smallest: 24) == [24]
  expect units_to_try(peak: 24 << 24, smallest: 24) == [24]
  expect units_to_try(peak: (24 << 24) + 1, smallest: 24) == [48, 24]
  expect units_to_try(peak: 1 << 56, smallest: 1) == [1 << 32, 1 << 24]
}
