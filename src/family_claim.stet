// A family's claim to a find. Whether it's approved isn't saved here, but in the find's status,
// which has room for only one family.
import server/store
import ../share/details { Details }
import ./find { Status }
import ./report { Loss }

// The key is the find's id and the family's, so a family can't have two claims on one find.
pub type ClaimKey = (Text, Text)

// A claim is `not_collected` once its overdue find has been released, and is then like a declined
// one.
pub type Standing = open | declined | withdrawn | not_collected

// `move_count` lets a ranger's screen tell that the claim has come back with another trip.
pub data Claim { report_id: Text, sent_at: Moment, standing: Standing = :open, move_count: Int = 0 }

// What the family said when it claimed. Editing the report later doesn't change this, and moving
// the claim to another report changes only `loss`.
pub data Statement { answers: Details, loss: Loss, email: Text }

// `withdrawn` has the withdrawn claims, by their family's id.
pub data ClaimIndexes { report: store.Index<Text>, withdrawn: store.Index<Text> }

pub ClaimIndexes is store.Indexes<ClaimKey, Claim> {
  fn add_keys(edit self, key: ClaimKey, saved: Claim) {
    @report.add(saved.report_id)
    if saved.standing is :withdrawn { @withdrawn.add(key.1) }
  }
}

pub type Outcome =
  | waiting
  | paused
  | approved
  | collected
  | declined
  | not_collected
  | withdrawn
  | unavailable

// Why a family wouldn't come for a find.
pub table Absence  | reason: Str {
  report_closed    | "The family has closed its report."
  account_disabled | "The family's account is disabled."
}

pub fn outcome(status: Status, family_id: Str, standing: Standing, is_absent: Bool) -> Outcome {
  claim (result is :waiting) == (status is :held and standing is :open and not is_absent)
  claim (result is :paused) == (status is :held and standing is :open and is_absent)

  match (status, standing) {
    (:promised(to), _) if to == family_id => :approved
    (:returned(to), _) if to == family_id => :collected
    (_, :declined) => :declined
    (_, :not_collected) => :not_collected
    (_, :withdrawn) => :withdrawn
    (:held, :open) => if is_absent { :paused } else { :waiting }
    else => :unavailable
  }
}

// Two families are never both told that a find is theirs.
pub proof fn only_one_is_told_yes(
  status: Status,
  first: (Text, Standing, Bool),
  second: (Text, Standing, Bool),
) {
  require outcome(status, first.0, first.1, first.2) is :approved | :collected
  require outcome(status, second.0, second.1, second.2) is :approved | :collected
  claim first.0 == second.0
}
