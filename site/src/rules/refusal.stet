// Why a change to the loans wasn't made.

pub type Refusal =
  | too_few(available: Int)
  | already_settled
  | type_cannot_be_kept
  | type_is_one_specimen
