// What rangers decide about claims and finds. Changes are saved one at a time, so of two rangers
// who decide at once, the second is checked against what the first did.
// departures.stet has the ways that a find leaves.
import calls { Seen }
import server/backend { After, Staff, Tx }
import ./access
import ./account
import ./approval { Approval, Draw }
import ./cases { Version }
import ./departures
import ./event { Ruling }
import ./family_claim { Absence, Claim, ClaimKey, Outcome }
import ./find { Find, Status }
import ./history
import ./news
import ./roles { Role }
import ./state { State }

// Where a claim has to stand for each ruling to be made.
table may_rule(ruling: Ruling, outcome: Outcome) -> Bool {
  :approve                                 | :waiting                    => true
  :decline                                 | :waiting or :paused         => true
  :reconsider                              | :declined or :not_collected => true
  :undo_approval or :hand_over or :release | :approved                   => true
  _                                        | _                           => false
}

export mutation decide(
  _: Staff,
  seen: Seen<Version>,
  family_id: Text,
  ruling: Ruling,
) -> After<Decision, ()> {
  After(Decision { seen, family_id, ruling, drawn: approval.draw() })
}

pub data Decision { seen: Seen<Version>, family_id: Text, ruling: Ruling, drawn: Draw }

pub Decision is backend.Change {
  fn save(self, staff: Staff, edit db: State, edit tx: Tx) { rule(staff, edit db, edit tx, self) }
}

pub fn rule(staff: Staff, edit db: State, edit tx: Tx, decision: Decision) {
  // If a find that has a code leaves by a ruling, that's on a head ranger's recorded word.
  spec find_id = decision.seen.value.find_id
  claim if succeeds
      and db.finds.row(find_id)?.status != (old db).finds.row(find_id)?.status
      and db.finds.row(find_id)?.status is some(:returned(to))
      and (old db).approvals.row(find_id) is not none {
    staff.role >= Role.head_ranger.rank() and any event_id: Text {
      db.events.row((find_id, event_id)) is some(noted)
        and noted.ranger_id == tx.user_id
        and noted.happening == :handed_over_without_code(to)
    }
  }

  claim if succeeds
      and decision.ruling is :approve
      and (old db).approvals.row(find_id) is some(last) {
    db.approvals.row(find_id) is some(latest) and not access.have_same_code(last, latest)
  }

  Decision { seen, family_id, ruling, drawn } = decision
  matter = check_claim(db, tx, staff, seen, family_id, outcome => may_rule(ruling, outcome))
  match ruling {
    :approve => approve(edit db, edit tx, matter, drawn)
    :decline => decline(edit db, edit tx, matter)
    :reconsider => reconsider(edit db, edit tx, matter)
    :undo_approval => undo_approval(edit db, edit tx, staff, matter)
    :release => release(edit db, edit tx, staff, matter)
    :hand_over => departures.without_code(edit db, edit tx, staff, matter.key())
  }
}

fn approve(edit db: State, edit tx: Tx, matter: Matter, drawn: Draw) {
  (id, family_id) = matter.key()
  code = access.new_code(db, id, family_id, drawn)
  db.approvals.put(id, Approval { code, collect_by: approval.deadline_after(tx.now) })
  db.finds.put(id, Find { ..matter.found, status: :promised(family_id) })
  announce(edit db, edit tx, matter, :approve)
}

fn decline(edit db: State, edit tx: Tx, matter: Matter) {
  db.claims.put(matter.key(), Claim { ..matter.saved, standing: :declined })
  announce(edit db, edit tx, matter, :decline)
}

fn reconsider(edit db: State, edit tx: Tx, matter: Matter) {
  db.claims.put(matter.key(), Claim { ..matter.saved, standing: :open })
  announce(edit db, edit tx, matter, :reconsider)
}

fn undo_approval(edit db: State, edit tx: Tx, staff: Staff, matter: Matter) {
  id = matter.find_id
  db.finds.put(id, Find { ..matter.found, status: :held })
  db.shipments.remove(id)
  announce(edit db, edit tx, matter, :undo_approval)
  news.tell(edit tx, news.audience(db, staff, id), id)
}

fn release(edit db: State, edit tx: Tx, staff: Staff, matter: Matter) {
  id = matter.find_id
  if access.deadline(db, id, tx.now)?.is_overdue != true {
    fail calls.invalid("This find isn't overdue, so it can't be released.")
  }

  db.finds.put(id, Find { ..matter.found, status: :held })
  db.claims.put(matter.key(), Claim { ..matter.saved, standing: :not_collected })
  announce(edit db, edit tx, matter, :release)
  news.tell(edit tx, news.audience(db, staff, id), id)
}

// Puts a ruling in the history, and mails it to the family.
fn announce(edit db: State, edit tx: Tx, matter: Matter, ruling: Ruling) {
  history.record(edit db, edit tx, matter.find_id, :ruled(ruling, matter.family_id))
  news.tell(edit tx, [matter.saved.report_id], matter.find_id)
}

export mutation hand_over(
  staff: Staff,
  edit db: State,
  edit tx: Tx,
  seen: Seen<Version>,
  family_id: Text,
  code: Text,
) {
  claim if succeeds {
    (old db).finds.row(seen.value.find_id)?.status == :promised(family_id)
  }

  claim if succeeds and (old db).approvals.row(seen.value.find_id) is some(latest) {
    access.is_right_code(latest, code)
  }

  matter = check_claim(db, tx, staff, seen, family_id, outcome => outcome is :approved)
  departures.on_code(edit db, edit tx, staff, matter.key(), code)
}

// `tracking` may be blank.
export mutation ship(
  staff: Staff,
  edit db: State,
  edit tx: Tx,
  seen: Seen<Version>,
  family_id: Text,
  tracking: Text,
) {
  // It goes where the family last asked, which is the request that the ranger's screen showed.
  claim if succeeds {
    (old db).finds.row(seen.value.find_id)?.status == :promised(family_id)
      and (old db).shipments.row(seen.value.find_id) is some(last)
      and seen.value.request == last.revision
      and db.shipments.row(seen.value.find_id)?.destination == last.destination
  }

  matter = check_claim(db, tx, staff, seen, family_id, outcome => outcome is :approved)
  departures.by_shipping(edit db, edit tx, staff, matter.key(), tracking)
  news.tell(edit tx, [matter.saved.report_id], matter.find_id)
}

// The find and the claim that a ranger is deciding about.
data Matter { find_id: Text, family_id: Text, found: Find, saved: Claim }

fn Matter.key(self) -> ClaimKey { (@find_id, @family_id) }

// Refuses a decision on the ranger's own claim, on one that isn't ready for it, or from a screen
// that's out of date.
fn check_claim(
  db: State,
  tx: Tx,
  staff: Staff,
  seen: Seen<Version>,
  family_id: Text,
  is_ready: fn(Outcome) -> Bool,
) -> Matter {
  id = seen.value.find_id
  found = access.find(db, staff, id)
  saved = access.claim_to_decide(db, tx.user_id, (id, family_id))
  outcome = access.outcome_for_rangers(db, tx.members, (id, family_id), saved)
  if not is_ready(outcome) {
    absences = access.absences(db, tx.members, (id, family_id), saved)
    fail calls.invalid(why_not(db, found.status, outcome, absences))
  }

  seen.check_unchanged(cases.version(db, tx.members, staff, id))
  Matter { find_id: id, family_id, found, saved }
}

fn why_not(db: State, status: Status, outcome: Outcome, absences: [Absence]) -> Text {
  match (status, outcome) {
    (:promised(to), _) => "This find has already been promised to {account.name_of(db, to)}."
    (:returned(to), _) => "This find has already been handed over to {account.name_of(db, to)}."
    (:retired, _) => "This find has been retired."
    (:held, :withdrawn) => "The family has withdrawn this claim."
    (:held, :declined) => "This claim has already been declined."
    (:held, :not_collected) => "This find has already been released, since it wasn't collected."
    (:held, :paused) => "This claim is paused. {absences.map(it => Text(it.reason)).join(" ")}"
    (:held, _) => "This claim is waiting to be approved or declined."
  }
}

export mutation set_retired(
  staff: Staff,
  edit db: State,
  edit tx: Tx,
  seen: Seen<Version>,
  is_retired: Bool,
) {
  id = seen.value.find_id
  found = access.find(db, staff, id)
  if found.status is not :held | :retired {
    fail calls.invalid(why_not(db, found.status, :unavailable, []))
  }

  seen.check_unchanged(cases.version(db, tx.members, staff, id))
  db.finds.put(id, Find { ..found, status: if is_retired { :retired } else { :held } })
  history.record(edit db, edit tx, id, if is_retired { :retired } else { :restored })
  if is_retired {
    news.tell(edit tx, news.unlucky(db, staff, id), id)
  } else if found.status is :retired {
    news.tell(edit tx, news.audience(db, staff, id), id)
  }
}
