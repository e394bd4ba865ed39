// What rangers decide about claims and finds. Changes are saved one at a time, so of two rangers
// who decide at once, the second is checked against what the first did.
import calls { Seen }
import server/backend { After, Staff, Tx }
import ./access
import ./account
import ./approval { Approval, Draw }
import ./cases { Version }
import ./event { Happening, Ruling }
import ./family_claim { Absence, Claim, ClaimKey, Outcome }
import ./find { Find, Status }
import ./giveaway
import ./history
import ./news
import ./roles { Role }
import ./shipment { Shipment }
import ./state { State }

// Where a claim has to stand for each ruling to be made.
table may_rule(ruling: Ruling, outcome: Outcome) -> Bool {
  :approve                                 | :waiting                    => true
  :decline                                 | :waiting or :paused         => true
  :reconsider                              | :declined or :not_collected => true
  :undo_approval or :hand_over or :release | :approved                   => true
  _                                        | _                           => false
}

// A handover that's made this way is one without a code.
export mutation decide(
  _: Staff,
  seen: Seen<Version>,
  family_id: Text,
  ruling: Ruling,
) -> After<Decision, ()> {
  After(Decision { seen, family_id, ruling, drawn: approval.draw() })
}

pub data Decision { seen: Seen<Version>, family_id: Text, ruling: Ruling, drawn: Draw }

pub Decision is backend.Change {
  fn save(self, staff: Staff, edit db: State, edit tx: Tx) { rule(staff, edit db, edit tx, self) }
}

pub fn rule(staff: Staff, edit db: State, edit tx: Tx, decision: Decision) {
  // If a find that has a code leaves by a ruling, that's on a head ranger's recorded word.
  spec find_id = decision.seen.value.find_id
  claim if succeeds
      and db.finds.row(find_id)?.status != (old db).finds.row(find_id)?.status
      and db.finds.row(find_id)?.status is some(:returned(to))
      and (old db).approvals.row(find_id) is not none {
    staff.role >= Role.head_ranger.rank() and any event_id: Text {
      db.events.row((find_id, event_id)) is some(noted)
        and noted.ranger_id == tx.user_id
        and noted.happening == :handed_over_without_code(to)
    }
  }

  claim if succeeds
      and decision.ruling is :approve
      and (old db).approvals.row(find_id) is some(last) {
    db.approvals.row(find_id) is some(latest) and not access.have_same_code(last, latest)
  }

  Decision { seen, family_id, ruling, drawn } = decision
  id = seen.value.find_id
  (found, saved) = check_ruling(db, tx, staff, seen, family_id, ruling)
  match ruling {
    :approve => {
      code = access.new_code(db, id, family_id, drawn)
      db.approvals.put(id, Approval { code, collect_by: approval.deadline_after(tx.now) })
      db.finds.put(id, Find { ..found, status: :promised(family_id) })
    }
    :undo_approval => {
      db.finds.put(id, Find { ..found, status: :held })
      db.shipments.remove(id)
    }
    :release => {
      if access.deadline(db, id, tx.now)?.is_overdue != true {
        fail calls.invalid("This find isn't overdue, so it can't be released.")
      }

      db.finds.put(id, Find { ..found, status: :held })
      db.claims.put((id, family_id), Claim { ..saved, standing: :not_collected })
    }
    :hand_over => {
      happening = handover_without_code(db, staff, id, family_id)
      return send_home(edit db, edit tx, staff, (id, family_id), happening)
    }
    :decline => db.claims.put((id, family_id), Claim { ..saved, standing: :declined })
    :reconsider => db.claims.put((id, family_id), Claim { ..saved, standing: :open })
  }

  history.record(edit db, edit tx, id, :ruled(ruling, family_id))
  news.tell(edit tx, [saved.report_id], id)
  if ruling is :undo_approval | :release { news.tell(edit tx, news.audience(db, staff, id), id) }
}

// Returns what the history is to say.
fn handover_without_code(db: State, staff: Staff, find_id: Str, family_id: Str) -> Happening {
  if access.present_approval(db, find_id) is none { return :ruled(:hand_over, family_id) }
  if not access.may_skip_code(staff) {
    fail calls.forbidden("Only a head ranger can hand it over without the pickup code.")
  }

  :handed_over_without_code(family_id)
}

export mutation hand_over(
  staff: Staff,
  edit db: State,
  edit tx: Tx,
  seen: Seen<Version>,
  family_id: Text,
  code: Text,
) {
  claim if succeeds {
    (old db).finds.row(seen.value.find_id)?.status == :promised(family_id)
  }

  claim if succeeds and (old db).approvals.row(seen.value.find_id) is some(latest) {
    access.is_right_code(latest, code)
  }

  id = seen.value.find_id
  _ = check_ruling(db, tx, staff, seen, family_id, :hand_over)
  if access.present_approval(db, id) is some(approved)
      and not access.is_right_code(approved, code) {
    fail calls.invalid("That isn't the pickup code.", field: "code")
  }

  send_home(edit db, edit tx, staff, (id, family_id), :ruled(:hand_over, family_id))
}

// `tracking` may be blank.
export mutation ship(
  staff: Staff,
  edit db: State,
  edit tx: Tx,
  seen: Seen<Version>,
  family_id: Text,
  tracking: Text,
) {
  // It goes where the family last asked, which is the request that the ranger's screen showed.
  claim if succeeds {
    (old db).finds.row(seen.value.find_id)?.status == :promised(family_id)
      and (old db).shipments.row(seen.value.find_id) is some(last)
      and seen.value.request == last.revision
      and db.shipments.row(seen.value.find_id)?.destination == last.destination
  }

  id = seen.value.find_id
  (_, saved) = check_ruling(db, tx, staff, seen, family_id, :hand_over)
  asked = db.shipments.get(id) else fail calls.invalid("The family hasn't asked for shipping.")
  db.shipments.put(id, Shipment { ..asked, tracking: checked_tracking(db, staff, id, tracking) })
  send_home(edit db, edit tx, staff, (id, family_id), :shipped(family_id))
  news.tell(edit tx, [saved.report_id], id)
}

fn checked_tracking(db: State, staff: Staff, find_id: Str, typed: Str) -> Text? {
  if typed.is_blank() { return none }
  number = shipment.tracking_number(typed) else fail calls.invalid(
    "Enter up to 40 letters and digits, at least half of them digits.",
    field: "tracking",
  )

  withheld = access.withheld(db, staff, find_id)
  if giveaway.given_away(withheld, shipment.readable_parts(number), "") is not none {
    fail calls.invalid(
      "The family will see this, and it gives away a withheld detail.",
      field: "tracking",
    )
  }

  number
}

fn send_home(edit db: State, edit tx: Tx, staff: Staff, key: ClaimKey, happening: Happening) {
  (id, family_id) = key
  db.finds.put(id, Find { ..access.find(db, staff, id), status: :returned(family_id) })
  if happening is not :shipped(_) { db.shipments.remove(id) }
  history.record(edit db, edit tx, id, happening)
  news.tell(edit tx, news.unlucky(db, staff, id), id)
}

// Returns the find and the claim that the ruling is about.
fn check_ruling(
  db: State,
  tx: Tx,
  staff: Staff,
  seen: Seen<Version>,
  family_id: Text,
  ruling: Ruling,
) -> (Find, Claim) {
  id = seen.value.find_id
  found = access.find(db, staff, id)
  saved = access.claim_to_decide(db, tx.user_id, (id, family_id))
  outcome = access.outcome_for_rangers(db, tx.members, (id, family_id), saved)
  if not may_rule(ruling, outcome) {
    absences = access.absences(db, tx.members, (id, family_id), saved)
    fail calls.invalid(why_not(db, found.status, outcome, absences))
  }

  seen.check_unchanged(cases.version(db, tx.members, staff, id))
  (found, saved)
}

fn why_not(db: State, status: Status, outcome: Outcome, absences: [Absence]) -> Text {
  match (status, outcome) {
    (:promised(to), _) => "This find has already been promised to {account.name_of(db, to)}."
    (:returned(to), _) => "This find has already been handed over to {account.name_of(db, to)}."
    (:retired, _) => "This find has been retired."
    (:held, :withdrawn) => "The family has withdrawn this claim."
    (:held, :declined) => "This claim has already been declined."
    (:held, :not_collected) => "This find has already been released, since it wasn't collected."
    (:held, :paused) => "This claim is paused. {absences.map(it => Text(it.reason)).join(" ")}"
    (:held, _) => "This claim is waiting to be approved or declined."
  }
}

export mutation set_retired(
  staff: Staff,
  edit db: State,
  edit tx: Tx,
  seen: Seen<Version>,
  is_retired: Bool,
) {
  id = seen.value.find_id
  found = access.find(db, staff, id)
  if found.status is not :held | :retired {
    fail calls.invalid(why_not(db, found.status, :unavailable, []))
  }

  seen.check_unchanged(cases.version(db, tx.members, staff, id))
  db.finds.put(id, Find { ..found, status: if is_retired { :retired } else { :held } })
  history.record(edit db, edit tx, id, if is_retired { :retired } else { :restored })
  if is_retired {
    news.tell(edit tx, news.unlucky(db, staff, id), id)
  } else if found.status is :retired {
    news.tell(edit tx, news.audience(db, staff, id), id)
  }
}
