// Why a formula has no value. It's stored and shown where the value would be.
pub type Problem =
  | division_by_zero
  | number_too_large
  | not_a_whole_number
  | no_such_date
  | text_too_long
