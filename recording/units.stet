// How fine a designed ladder may be. A design's unit, which README.md calls u, is the size below
// which it tries no proposal and no classic ladder.

// An arena has a tag for each smallest block that it could hold. So that its owner can make the one
// that's designed, the peak comes to at most this many.
const max_units = 1 << 24

// The tags for this many take 8 GiB or more. An arena with yet more would be of no use.
const max_units_as_last_resort = 1 << 32

// Returns u, and then a finer unit if the limits allow one. Near 2^56, it may be just the rounding
// up to u that leaves no design.
pub fn units_to_try(peak: Size, smallest: Size) -> List<Size> {
  require smallest > 0
  claim result.first() == unit_for(peak, smallest, max_units) and every unit in result { unit > 0 }

  usual = unit_for(peak, smallest, max_units)
  finer = unit_for(peak, smallest, max_units_as_last_resort)
  if finer == usual { [usual] } else { [usual, finer] }
}

// The smallest allowed size, doubled until the peak is at most `most` times it.
pub fn unit_for(peak: Size, smallest: Size, most: Size) -> Size {
  require smallest > 0, most > 1
  claim result >= smallest and peak <= most * result
  claim result == smallest or 2 * peak > most * result

  min_unit = peak.ceil_div(most)
  var unit = smallest
  while unit < min_unit { unit *= 2 }
  unit
}
