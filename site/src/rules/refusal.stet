// Why a change to the loans wasn't made.

pub type Refusal =
  | gone  // The museum, loan or lot has been deleted, perhaps in another tab.
  | has_changed
  | not_deleted
  | too_few(available: Int)
  | already_settled
  | not_reported_as_kept
  | type_cannot_be_kept
  | type_is_one_specimen
  | type_is_qualified
  | type_needs_a_species
  | has_a_type(name: Text)
  | type_would_be_lost(name: Text)
  | does_not_add_up
  | worksheet_has_faults
  | nothing_to_apply
  | preview_has_changed
  | nothing_to_send
  | list_has_changed
  | later_shipment
  | code_is_taken(code: Text)
  | number_is_taken(number: Text)
  | already_sorted(count: Int)
  | has_shipped
  | has_loans

pub fn Refusal.explanation(self) -> Text {
  match self {
    :gone => "That has been deleted, perhaps in another tab."
    :has_changed =>
      "This has been changed in another tab, so nothing was saved. Cancel, and open it again."
    :not_deleted =>
      "Nothing was deleted, because that has changed or gone meanwhile, perhaps in another tab."
    :too_few(0) => "Those beetles have been changed, perhaps in another tab."
    :too_few(1) => "There is only 1 to pick."
    :too_few(available) => "There are only {available} to pick from."
    :already_settled => "Those beetles are on a packing list that has been sent."
    :not_reported_as_kept => "Those beetles haven't been reported as kept."
    :type_cannot_be_kept => "A primary type belongs in its museum, and can't be kept."
    :type_is_one_specimen => "A primary type is a single specimen, so pick just one."
    :type_is_qualified =>
      "A primary type defines its species, so its name can't begin with a qualifier."
    :type_needs_a_species =>
      "A primary type needs a genus and a species, or a working name such as Agra sp. 1."
    :has_a_type(name) => "{name} already has a primary type, and a species has only one."
    :type_would_be_lost(name) => "That would rename or unmark the primary type of {name}."
    :does_not_add_up => "That isn't the number of unsettled beetles in the lot."
    :worksheet_has_faults => "Nothing was applied. Mend the faults first."
    :nothing_to_apply => "There's nothing to apply."
    :preview_has_changed => "Your lots have just been changed in another tab, so nothing was applied. Check the new preview first."
    :nothing_to_send => "There's nothing on this packing list any more."
    :list_has_changed =>
      "This list has just been changed in another tab. Check it against the parcel first."
    :later_shipment => "Only a museum's latest shipment can be reopened."
    :code_is_taken(code) => "Another museum already has the code {code}."
    :number_is_taken(number) => "This museum already has a loan numbered {number}."
    :already_sorted(count) => "You've named or moved {count} of this lot, so it can't have fewer. Put them back as they were first."
    :has_shipped =>
      "Some of those beetles are on a list that has been sent, so the record has to stay."
    :has_loans => "Delete this museum's loans first."
  }
}
