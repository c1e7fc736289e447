// Why a change to the loans wasn't made.

pub type Refusal =
  | gone  // The museum, loan or lot has been deleted, perhaps in another tab.
  | too_few(available: Int)
  | already_settled
  | type_cannot_be_kept
  | type_is_one_specimen
  | has_a_type(name: Text)
