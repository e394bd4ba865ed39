// What rangers have done to a find, and when.

pub type Ruling = approve | decline | reconsider | undo_approval | hand_over | release

pub type Happening =
  | posted
  | edited
  | retired
  | restored
  | ruled(Ruling, family_id: Text)
  | handed_over_without_code(family_id: Text)
  | shipped(family_id: Text)

pub data Event { at: Moment, ranger_id: Text, happening: Happening }
