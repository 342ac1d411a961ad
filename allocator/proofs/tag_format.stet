// What the numbers in tags.stet mean, for proofs only. Its lemmas have the reasoning about shifts
// and masks, so that other proofs can speak of offsets, kinds and roles.

// What one slot holds: the tag of the block that starts there, or else a signpost or a leftover.
pub spec type Mark = start(Start) | blank(Int)

pub spec data Start { offset: Int, kind: Int, is_free: Bool }

// How many slots earlier a free block starts, if this is its anchor.
pub spec fn Mark.steps_back(self) -> Int {
  if self is :blank(number) { number } else { 0 }
}

pub spec fn Mark.as_start(self) -> Start {
  if self is :start(start) { start } else { Start { offset: 0, kind: 0, is_free: false } }
}

pub type Shift = Int where 0 <= it <= 56

pub spec data Format {
  is_narrow: Bool,
  kinds: Int,
  roles: Int,
  unit_shift: Shift,
  slot_shift: Shift,
  phase_shift: Shift,
  state_shift: Shift,
  first_free: Int,
  tag_limit: Int,  // Every tag is below this.
}

pub spec fn Format.is_valid(self) -> Bool {
  1 <= @roles <= @kinds
    and @unit_shift <= @slot_shift
    and @state_shift == @phase_shift + @slot_shift - @unit_shift
    and @phase_shift <= if @is_narrow { 7 } else { 0 }
    and (not @is_narrow or @roles <= 1 << @phase_shift)
    and @first_free >= 1
    and @state(0) >= 256
    and @state(2 * @kinds) <= @tag_limit <= if @is_narrow { 1 << 16 } else { 1 << 56 }
}

pub spec fn Format.slot(self, offset: Int) -> Int {
  opaque

  offset >> @slot_shift
}

// Every size and every block's offset is a whole number of units.
pub spec fn Format.is_aligned(self, offset: Int) -> Bool {
  opaque

  claim if result { offset >= 0 }

  offset >= 0 and offset % (1 << @unit_shift) == 0
}

// How far apart two places are, if they have the same role and are this far apart in the arena.
pub spec fn Format.length(self, size: Int) -> Int {
  opaque

  (size >> @unit_shift) << @phase_shift
}

pub spec fn Format.place(self, offset: Int, role: Int) -> Int {
  @length(offset) + if @is_narrow { role } else { 0 }
}

pub spec fn Format.offset_of(self, place: Int) -> Int {
  opaque

  (place >> @phase_shift) << @unit_shift
}

pub spec fn Format.state(self, kind: Int) -> Int {
  opaque

  (@first_free + kind) << @state_shift
}

pub spec fn Format.kind_of(self, state: Int) -> Int {
  opaque

  (state >> @state_shift) - @first_free
}

pub spec fn Format.is_state(self, state: Int) -> Bool {
  0 <= @kind_of(state) < @kinds and state == @state(@kind_of(state))
}

// Each size is a whole number of units, and at least a slot.
pub spec fn Format.suits(self, sizes: [Size]) -> Bool {
  every size in sizes { @is_aligned(size) and @slot(size) >= 1 }
}

// The role and the phase of a tag or a place.
pub spec fn Format.boundary(self, bits: Int) -> Int { bits & ((1 << @state_shift) - 1) }

// The kinds that are in use are counted after the free ones.
pub spec fn Format.counted_kind(self, start: Start) -> Int {
  if start.is_free { start.kind } else { @kinds + start.kind }
}

pub spec fn Format.encodes(self, tag: Int, slot: Int, mark: Mark, role: Int) -> Bool {
  opaque

  match mark {
    :blank(number) => tag == number and 0 <= number < 256
    :start(start) => @is_aligned(start.offset)
      and start.offset < 1 << 56
      and @slot(start.offset) == slot
      and 0 <= start.kind < @kinds
      and tag == @state(@counted_kind(start)) + @boundary(@place(start.offset, role))
  }
}

pub proof fn Format.sizes_add(self, a: Int, b: Int) {
  require @is_aligned(a), @is_aligned(b)
  claim @is_aligned(a + b) and @length(a + b) == @length(a) + @length(b)

  prove (a + b) >> @unit_shift == (a >> @unit_shift) + (b >> @unit_shift)
}

pub proof fn Format.slots_add(self, offset: Int, size: Int) {
  require offset >= 0, size >= 0
  claim @slot(offset) >= 0 and @slot(size) >= 0
  claim @slot(offset + size) >= @slot(offset) + @slot(size)
}

pub proof fn Format.place_has_parts(self, offset: Int, role: Int) {
  require @is_valid(), @is_aligned(offset), offset < 1 << 56, 0 <= role < @roles

  spec place = @place(offset, role)
  spec role_mask = (1 << @phase_shift) - 1
  claim 0 <= @length(offset) <= place < 1 << 63
  claim offset == 0 or @length(offset) > 0
  claim @offset_of(place) == offset and place >> @state_shift == @slot(offset)
  claim place & ~role_mask == @length(offset)
  claim if @is_narrow {
    place & role_mask == role and @length(offset) | role == place
  }

  units = offset >> @unit_shift
  low = if @is_narrow { role } else { 0 }
  prove units << @unit_shift == offset
  fields_are_apart(units, low, @phase_shift)
  shifts_add(place, @phase_shift, @slot_shift - @unit_shift)
  shifts_add(offset, @unit_shift, @slot_shift - @unit_shift)
}

pub proof fn Format.places_are_in_order(self, a: Int, a_role: Int, b: Int, b_role: Int) {
  require @is_valid(), @is_aligned(a), @is_aligned(b), a != b, max(a, b) < 1 << 56
  require 0 <= a_role < @roles, 0 <= b_role < @roles
  claim (@place(a, a_role) < @place(b, b_role)) == (a < b)
}

pub proof fn Format.place_is_rebuilt(self, place: Int) {
  require 0 <= place < 1 << 63

  spec high = (place >> @state_shift) * (1 << @state_shift)
  claim 0 <= @boundary(place) < 1 << @state_shift and 0 <= high <= place
  claim high | @boundary(place) == place and high == place & ~((1 << @state_shift) - 1)
}

pub proof fn Format.tag_has_parts(self, kind: Int, boundary: Int) {
  require @is_valid(), 0 <= kind < 2 * @kinds, 0 <= boundary < 1 << @state_shift

  spec tag = @state(kind) + boundary
  claim 256 <= @state(kind) and tag < @tag_limit and @kind_of(@state(kind)) == kind
  claim @state(kind) | boundary == tag and @boundary(tag) == boundary
  claim tag >> @state_shift == @first_free + kind
  claim @state(@kinds + kind) == @state(kind) + (@kinds << @state_shift)

  fields_are_apart(@first_free + kind, boundary, @state_shift)
}

pub proof fn Format.tag_is_made(self, start: Start, role: Int) {
  require @is_valid(), @is_aligned(start.offset), start.offset < 1 << 56
  require 0 <= role < @roles, 0 <= start.kind < @kinds

  spec place = @place(start.offset, role)
  spec state = @state(start.kind) + if start.is_free { 0 } else { @kinds << @state_shift }
  spec tag = state | @boundary(place)
  claim 0 <= state <= tag < @tag_limit
    and 256 <= tag
    and place >> @state_shift == @slot(start.offset)
  claim @encodes(tag, @slot(start.offset), :start(start), role)

  @place_has_parts(start.offset, role)
  @tag_has_parts(start.kind, @boundary(place))
  @tag_has_parts(@counted_kind(start), @boundary(place))
}

// The start of an offset's slot is a place that fits an Int.
pub proof fn Format.slot_has_place(self, offset: Int) {
  require @is_valid(), 0 <= offset < 1 << 56
  claim 0 <= @slot(offset) * (1 << @state_shift) < 1 << 63

  units = offset >> @unit_shift
  phases = @slot_shift - @unit_shift
  shifts_add(offset, @unit_shift, phases)
  prove 0 <= @slot(offset) << phases <= units < 1 << 56
  prove @slot(offset) * (1 << @state_shift) == (@slot(offset) << phases) << @phase_shift
}

// An exclusive or tests a tag's state, and leaves its boundary.
pub proof fn Format.state_is_tested(self, tag: Int, kind: Int) {
  require @is_valid(), 0 <= tag < 1 << 56, 0 <= kind < @kinds

  spec rest = tag ^ @state(kind)
  claim (rest < 1 << @state_shift) == (tag >> @state_shift == @first_free + kind)
  claim if rest < 1 << @state_shift { rest == @boundary(tag) }

  high_bits_cancel(tag, @first_free + kind, @state_shift)
}

proof fn high_bits_cancel(bits: Int, high: Int, shift: Shift) {
  require 0 <= bits < 1 << 56, 0 <= high, high << shift <= 1 << 56
  claim (bits ^ (high << shift) < 1 << shift) == (bits >> shift == high)
  claim if bits >> shift == high { bits ^ (high << shift) == bits & ((1 << shift) - 1) }
}

proof fn fields_are_apart(high: Int, low: Int, shift: Shift) {
  spec both = (high << shift) + low

  require 0 <= high, 0 <= low < 1 << shift, both < 1 << 63

  claim (high << shift) | low == both and both >> shift == high
  claim both & ((1 << shift) - 1) == low and both & ~((1 << shift) - 1) == high << shift
}

proof fn shifts_add(number: Int, first: Int, second: Int) {
  require 0 <= number, 0 <= first, 0 <= second, first + second <= 56
  claim (number >> first) >> second == number >> (first + second)
}
