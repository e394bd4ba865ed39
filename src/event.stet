// What rangers have done to a find, and when.

// What a ranger can decide about a claim with nothing to type. So `hand_over` is without a code.
pub type Ruling = approve | decline | reconsider | undo_approval | hand_over | release

pub type Happening =
  | posted
  | edited
  | retired
  | restored
  | ruled(Ruling, family_id: Text)
  | handed_over_without_code(family_id: Text)
  | shipped(family_id: Text)

// An ordinary handover, on the code if there is one. It's saved as a ruling, since it was one
// before there were codes.
pub fn handed_over(family_id: Str) -> Happening { :ruled(:hand_over, family_id) }

pub data Event { at: Moment, ranger_id: Text, happening: Happening }
