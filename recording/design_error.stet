// Why a design is refused.

// The cases that name a limit hold the value that was given.
pub type DesignError =
  | no_arrivals
  | alignment_out_of_range(Int)
  | least_size_out_of_range(Int)
  | negative_max_splits(Int)
  | design_too_large

DesignError is Shown {
  fn text(self) -> Text {
    match self {
      :no_arrivals => "a design needs a recording in which a message arrives"
      :alignment_out_of_range(alignment) => "the alignment {alignment} isn't between 1 and 2^56"
      :least_size_out_of_range(size) => "the least size {size} isn't between 1 and 2^56"
      :negative_max_splits(count) => "the limit of {count} splits is negative"
      :design_too_large => "no design was found whose sizes and room stay within 2^56"
    }
  }
}
