// What rangers decide about claims and finds. Changes are saved one at a time, so of two rangers
// who decide at once, the second is checked against what the first did.
import calls { Seen }
import server/backend { Staff, Tx }
import ./access
import ./account
import ./cases { Version }
import ./event { Ruling }
import ./family_claim { Absence, Claim, Outcome }
import ./find { Find, Status }
import ./history
import ./news
import ./state { State }

// Where a claim has to stand for each ruling to be made.
table may_rule(ruling: Ruling, outcome: Outcome) -> Bool {
  :approve                     | :waiting            => true
  :decline                     | :waiting or :paused => true
  :reconsider                  | :declined           => true
  :undo_approval or :hand_over | :approved           => true
  _                            | _                   => false
}

export mutation decide(
  staff: Staff,
  edit db: State,
  edit tx: Tx,
  seen: Seen<Version>,
  family_id: Text,
  ruling: Ruling,
) {
  id = seen.value.find_id
  found = access.find(db, staff, id)
  saved = access.claim_to_decide(db, tx.user_id, (id, family_id))
  outcome = access.outcome_for_rangers(db, tx.members, (id, family_id), saved)
  if not may_rule(ruling, outcome) {
    absences = access.absences(db, tx.members, (id, family_id), saved)
    fail calls.invalid(why_not(db, found.status, outcome, absences))
  }

  seen.check_unchanged(cases.version(db, tx.members, staff, id))

  match ruling {
    :approve => db.finds.put(id, Find { ..found, status: :promised(family_id) })
    :undo_approval => db.finds.put(id, Find { ..found, status: :held })
    :hand_over => db.finds.put(id, Find { ..found, status: :returned(family_id) })
    :decline => db.claims.put((id, family_id), Claim { ..saved, standing: :declined })
    :reconsider => db.claims.put((id, family_id), Claim { ..saved, standing: :open })
  }

  history.record(edit db, edit tx, id, :ruled(ruling, family_id))
  if ruling is :hand_over {
    news.tell(edit tx, news.unlucky(db, staff, id), id)
  } else {
    news.tell(edit tx, [saved.report_id], id)
  }

  if ruling is :undo_approval { news.tell(edit tx, news.audience(db, staff, id), id) }
}

fn why_not(db: State, status: Status, outcome: Outcome, absences: [Absence]) -> Text {
  match (status, outcome) {
    (:promised(to), _) => "This find has already been promised to {account.name_of(db, to)}."
    (:returned(to), _) => "This find has already been handed over to {account.name_of(db, to)}."
    (:retired, _) => "This find has been retired."
    (:held, :withdrawn) => "The family has withdrawn this claim."
    (:held, :declined) => "This claim has already been declined."
    (:held, :paused) => "This claim is paused. {absences.map(it => Text(it.reason)).join(" ")}"
    (:held, _) => "This claim is waiting to be approved or declined."
  }
}

export mutation set_retired(
  staff: Staff,
  edit db: State,
  edit tx: Tx,
  seen: Seen<Version>,
  is_retired: Bool,
) {
  id = seen.value.find_id
  found = access.find(db, staff, id)
  if found.status is not :held | :retired {
    fail calls.invalid(why_not(db, found.status, :unavailable, []))
  }

  seen.check_unchanged(cases.version(db, tx.members, staff, id))
  db.finds.put(id, Find { ..found, status: if is_retired { :retired } else { :held } })
  history.record(edit db, edit tx, id, if is_retired { :retired } else { :restored })
  if is_retired {
    news.tell(edit tx, news.unlucky(db, staff, id), id)
  } else if found.status is :retired {
    news.tell(edit tx, news.audience(db, staff, id), id)
  }
}
