// Why a formula has no value. It's stored and shown where the value would be.
pub type Problem =
  | division_by_zero
  | number_too_large
  | not_a_whole_number
  | date_out_of_range
  | text_too_long
