// Who may see and do what. Queries and mutations get their rows from these functions, and don't
// test the user themselves.
import calls
import server/backend { Staff, User }
import server/members { Members }
import server/private_rows { Private }
import ../share/details { Details }
import ../share/words
import ./approval { Approval, Code, Deadline, Draw, Slip }
import ./campground { Campground }
import ./family_claim { Absence, Claim, ClaimKey, Outcome, Statement }
import ./find { Find, Notice }
import ./matching { Candidate }
import ./report { Report }
import ./roles
import ./shipment { Parcel }
import ./state { State }

// Everyone who is signed in may see every campground.
pub fn campground(db: State, id: Str) -> Campground {
  db.campgrounds.get(id) else fail calls.not_found("We don't know that campground.")
}

// This is for an id that comes from a saved row.
pub fn known_campground(db: State, id: Str) -> Campground {
  db.campgrounds.get(id) else panic("it was checked when it was saved, and none is ever removed")
}

// ## What a family sees

pub fn check_family(user: User) {
  if roles.is_ranger(user.role) {
    fail calls.forbidden(
      "Rangers can see the withheld details, so they can't report or claim things."
    )
  }
}

pub fn own_report(db: State, user: User, id: Str) -> Report {
  claim if succeeds { result.family_id == user.id }
  claim if succeeds { db.reports.row(id) is some(row) and identical(result, row) }
  claim succeeds == (db.reports.row(id)?.family_id == user.id)

  if db.reports.get(id) is some(saved) and saved.family_id == user.id { return saved }
  fail calls.not_found("You have no such report.")
}

// Gives each with its id, newest first.
pub fn own_reports(db: State, user: User) -> List<(Text, Report)> {
  db.reports.all_with_key(it => it.family, user.id).reversed().to_list()
}

// A search ends when the family closes its report, or a ranger approves one of its claims.
pub fn is_looking(db: State, report_id: Str, saved: Report) -> Bool {
  claim result == (not saved.is_closed and not is_given_a_find(db, report_id))

  not saved.is_closed
    and not claims_for_report(db, report_id)
      .any(((key, sent)) => outcome_of(db, key, sent) is :approved | :collected)
}

spec fn is_given_a_find(db: State, report_id: Str) -> Bool {
  any key: ClaimKey {
    db.claims.row(key) is some(sent)
      and sent.report_id == report_id
      and db.finds.row(key.0)?.status is some(:promised(to) | :returned(to))
      and to == key.1
  }
}

// It's on the shelf, the search is still on, and the family hasn't dealt with it already, or been
// able to read its details.
pub spec fn is_on_offer(db: State, report_id: Str, saved: Report, find_id: Text) -> Bool {
  db.finds.row(find_id)?.status == :held
    and not saved.is_closed
    and not is_given_a_find(db, report_id)
    and not saved.dismissed.has(find_id)
    and db.claims.row((find_id, saved.family_id)) is none
    and not db.was_ranger_since_posting(saved.family_id, find_id)
}

// The finds that a report's short list is chosen from.
pub fn candidates(db: State, report_id: Str, saved: Report) -> List<Candidate> {
  claim matching.has_no_repeats(result)
  claim every it in result {
    is_on_offer(db, report_id, saved, it.find_id) and db.finds.row(it.find_id)?.notice == it.notice
  }

  claim every find_id: Text {
    if db.finds.row(find_id) is some(found)
        and found.notice.kind == saved.loss.kind
        and is_on_offer(db, report_id, saved, find_id) {
      any it in result { it.find_id == find_id }
    }
  }

  if not is_looking(db, report_id, saved) { return [] }
  shelf = db.finds.all_with_key(it => it.shelf, saved.loss.kind.name).to_list()
  dismissed = Set.of(saved.dismissed)
  shelf
    .filter(((id, _)) => {
      not dismissed.has(id)
        and not db.claims.has((id, saved.family_id))
        and not db.was_ranger_since_posting(saved.family_id, id)
    })
    .map(((id, found)) => Candidate { find_id: id, notice: found.notice })
}

// This doesn't ask that the find is in the top five, since a new one may have pushed it out while
// the family was answering the questions.
pub fn suggested_notice(db: State, report_id: Str, saved: Report, find_id: Str) -> Notice {
  claim if succeeds { result.found_on >= saved.loss.last_had }
  claim if succeeds { not db.was_ranger_since_posting(saved.family_id, find_id) }

  notice = fitting_notice(db, report_id, saved, find_id)
  if db.was_ranger_since_posting(saved.family_id, find_id) {
    fail calls.forbidden(
      "This find was posted before you stopped being a ranger. You could have seen its withheld details, so you can't claim it."
    )
  }

  notice
}

// This is enough for a claim whose answers have already been given.
pub fn fitting_notice(db: State, report_id: Str, saved: Report, find_id: Str) -> Notice {
  claim if succeeds { result.found_on >= saved.loss.last_had }

  if saved.is_closed {
    fail calls.invalid("You've closed this report. Reopen it first.")
  }

  if not is_looking(db, report_id, saved) {
    fail calls.invalid("Your item has already been found.")
  }

  no_fit = calls.not_found("That find doesn't fit your report.")
  found = db.finds.get(find_id) else fail no_fit
  if not matching.could_be_theirs(saved.loss, found.notice) { fail no_fit }
  if found.status is not :held { fail calls.invalid("That find is no longer available.") }
  found.notice
}

pub fn own_claim(db: State, user: User, find_id: Str) -> Claim {
  db.claims.get((find_id, user.id)) else fail calls.not_found("You haven't claimed that find.")
}

pub fn promised_find(db: State, user: User, find_id: Str) -> Find {
  _ = own_claim(db, user, find_id)
  found = claimed_find(db, (find_id, user.id))
  if found.status == :returned(user.id) { fail calls.invalid("This find has already left.") }
  if found.status != :promised(user.id) { fail calls.invalid("Your claim isn't approved.") }
  found
}

// This is none for any other family.
pub fn own_parcel(db: State, family_id: Str, find_id: Str) -> Parcel? {
  claim if result is not none { db.shipments.row(find_id)?.destination.owner == family_id }

  asked = try db.shipments.get(find_id)
  destination = try asked.destination.read(private_rows.read_as(family_id))
  Parcel { address: destination.address, tracking: asked.tracking }
}

// This is none for any other family, and for an approval that has no code or has ended.
pub fn own_slip(db: State, family_id: Str, find_id: Str) -> Slip? {
  claim if result is not none {
    db.finds.row(find_id)?.status == :promised(family_id)
      and db.approvals.row(find_id)?.code.owner == family_id
  }

  approved = try present_approval(db, find_id)
  if db.finds.get(find_id)?.status != :promised(family_id) { return none }
  code = try approved.code.read(private_rows.read_as(family_id))
  Slip { code: code.digits(), collect_by: approved.collect_by }
}

// The family withdrew its claim under another report, and this one is looking for such a find.
pub spec fn may_take_over(db: State, report_id: Str, saved: Report, find_id: Text) -> Bool {
  db.claims.row((find_id, saved.family_id)) is some(sent)
    and sent.standing is :withdrawn
    and sent.report_id != report_id
    and not saved.is_closed
    and not is_given_a_find(db, report_id)
    and db.finds.row(find_id) is some(found)
    and found.status is :held
    and matching.could_be_theirs(saved.loss, found.notice)
}

// The finds whose claims a report could take over.
pub fn movable(db: State, report_id: Str, saved: Report) -> List<Candidate> {
  claim every it in result {
    may_take_over(db, report_id, saved, it.find_id)
      and db.finds.row(it.find_id)?.notice == it.notice
  }

  claim every find_id: Text {
    if may_take_over(db, report_id, saved, find_id) {
      any it in result { it.find_id == find_id }
    }
  }

  if not is_looking(db, report_id, saved) { return [] }
  withdrawn = db.claims.all_with_key(it => it.withdrawn, saved.family_id).to_list()
  prove every (key, sent) in withdrawn {
    key.1 == saved.family_id and sent.standing is :withdrawn and db.claims.row(key) == sent
  }

  prove every find_id: Text {
    if may_take_over(db, report_id, saved, find_id) {
      any (key, sent) in withdrawn { key.0 == find_id and sent.report_id != report_id }
    }
  }

  var offers = List<Candidate>()
  for done, (key, sent) in withdrawn {
    invariant every i in 0..done {
      if may_take_over(db, report_id, saved, withdrawn[i].0.0) {
        any it in offers { it.find_id == withdrawn[i].0.0 }
      }
    }

    Find { notice, status } = claimed_find(db, key)
    if sent.report_id == report_id or status is not :held { continue }
    if matching.could_be_theirs(saved.loss, notice) {
      offers.push(Candidate { find_id: key.0, notice })
    }
  }

  offers
}

// ## What a claim's family and the rangers both see

// The caller has to have been given the report already.
pub fn claims_for_report(db: State, report_id: Str) -> List<(ClaimKey, Claim)> {
  db.claims.all_with_key(it => it.report, report_id).to_list()
}

pub fn claimed_find(db: State, key: ClaimKey) -> Find {
  db.finds.get(key.0) else panic("a find is never removed")
}

// This takes the account to be enabled, as it is for anyone who can sign in or be mailed. For what
// rangers may do with a claim, use `outcome_for_rangers`.
pub fn outcome_of(db: State, key: ClaimKey, saved: Claim) -> Outcome {
  family_claim.outcome(claimed_find(db, key).status, key.1, saved.standing, is_closed(db, saved))
}

// The report isn't copied, since it can be large and have thousands of claims.
fn is_closed(db: State, saved: Claim) -> Bool {
  db.reports.read(saved.report_id, it => it.is_closed) else panic("a report is never removed")
}

// This is none unless the find is promised, and for an approval from before there were codes.
pub fn present_approval(db: State, find_id: Str) -> Approval? {
  if db.finds.get(find_id)?.status is not some(:promised(_)) { return none }
  db.approvals.get(find_id)
}

// A true owner's answers are as good as the withheld details, so no other family may read them.
pub fn statement(db: State, user: User, key: ClaimKey) -> Statement? {
  claim if result is not none {
    user.role > roles.Role.family.rank() or db.statements.row(key)?.owner == user.id
  }

  stored = try db.statements.get(key)
  reader_id = if roles.is_ranger(user.role) { stored.owner } else { user.id }
  stored.read(private_rows.read_as(reader_id))
}

// ## What rangers see

pub fn find(db: State, _staff: Staff, id: Str) -> Find {
  db.finds.get(id) else fail calls.not_found("There's no such find.")
}

// Gives each with its id, oldest first.
pub fn all_finds(db: State, _staff: Staff) -> List<(Text, Find)> { db.finds.all().to_list() }

pub fn all_reports(db: State, _staff: Staff) -> List<(Text, Report)> { db.reports.all().to_list() }

pub fn still_missing(db: State, accounts: Members, staff: Staff) -> List<(Text, Report)> {
  all_reports(db, staff).filter(((id, saved)) => {
    not is_disabled(accounts, saved.family_id) and is_looking(db, id, saved)
  })
}

fn is_disabled(accounts: Members, user_id: Str) -> Bool { accounts.get(user_id)?.disabled == true }

pub fn absences(db: State, accounts: Members, key: ClaimKey, saved: Claim) -> List<Absence> {
  var found = List<Absence>()
  if is_closed(db, saved) { found.push(:report_closed) }
  if is_disabled(accounts, key.1) { found.push(:account_disabled) }
  found
}

pub fn outcome_for_rangers(db: State, accounts: Members, key: ClaimKey, saved: Claim) -> Outcome {
  is_absent = not absences(db, accounts, key, saved).is_empty()
  family_claim.outcome(claimed_find(db, key).status, key.1, saved.standing, is_absent)
}

pub fn claims_on(db: State, _staff: Staff, find_id: Str) -> List<(ClaimKey, Claim)> {
  db.claims.all().under(find_id).to_list()
}

pub fn claim_to_decide(db: State, ranger_id: Str, key: ClaimKey) -> Claim {
  if key.1 == ranger_id {
    fail calls.forbidden("Another ranger has to decide your own claim.")
  }

  db.claims.get(key) else fail calls.not_found("That family hasn't claimed this find.")
}

pub fn deadline(db: State, find_id: Str, now: Moment) -> Deadline? {
  day = (try present_approval(db, find_id)).collect_by
  Deadline {
    day,
    is_overdue: approval.has_ended_everywhere(day, now) and not db.shipments.has(find_id),
  }
}

pub fn parcel(db: State, staff: Staff, find_id: Str) -> Parcel? {
  claim if result is not none { staff.role > roles.Role.family.rank() }

  if not roles.is_ranger(staff.role) { return none }
  own_parcel(db, (try db.shipments.get(find_id)).destination.owner, find_id)
}

// Rangers never see a code. They can only have one made, and ask whether a typed one is right.
pub fn new_code(db: State, find_id: Str, family_id: Str, drawn: Draw) -> Private<Code> {
  Private(family_id, drawn.code_after(db.approvals.get(find_id).map(it => code_in(it.code))))
}

pub fn is_right_code(approved: Approval, typed: Str) -> Bool {
  code_in(approved.code).is_typed_as(typed)
}

// A code that has ended is no longer the find's.
pub fn is_present_code(db: State, find_id: Str, typed: Str) -> Bool {
  claim result
    == (db.finds.row(find_id)?.status is some(:promised(_))
      and db.approvals.row(find_id) is some(latest)
      and code_in(latest.code).digits() == words.without_spaces(typed))

  present_approval(db, find_id) is some(approved) and is_right_code(approved, typed)
}

pub spec fn have_same_code(first: Approval, second: Approval) -> Bool {
  code_in(first.code) == code_in(second.code)
}

fn code_in(stored: Private<Code>) -> Code {
  stored.read(private_rows.read_as(stored.owner)) else panic("it's read as its owner")
}

pub fn may_skip_code(staff: Staff) -> Bool { roles.is_head_ranger(staff.role) }

pub fn withheld(db: State, staff: Staff, find_id: Str) -> Details {
  claim if succeeds { staff.role > roles.Role.family.rank() }

  if not roles.is_ranger(staff.role) { fail calls.forbidden("Only rangers can see that.") }
  stored = db.withheld.get(find_id) else fail calls.not_found("There's no such find.")
  stored.read(private_rows.read_as(stored.owner))?.noted else panic("it's read as its owner")
}
