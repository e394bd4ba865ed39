// How a family claims a find, takes the claim back, and moves it to another report.
import calls
import server/backend { Tx, User }
import server/private_rows { Private }
import server/store
import ../share/details { Details }
import ./access
import ./approval { Slip }
import ./family_claim { Claim, ClaimIndexes, ClaimKey, Outcome, Statement }
import ./find { Notice }
import ./matching
import ./roles { Role }
import ./shipment { Parcel }
import ./state { State }

// A claim as its own family sees it, which says nothing of how well the answers agreed.
pub data OwnClaim {
  key find_id: Text,
  notice: Notice,
  campground: Text,
  pickup: Text,
  ships: Bool,
  answers: Details,
  outcome: Outcome,
  is_on_shelf: Bool,
  slip: Slip?,
  parcel: Parcel?,
}

pub fn for_report(db: State, user: User, report_id: Str) -> List<OwnClaim> {
  claim before access.own_slip(_, family_id, _) { family_id == user.id }
  claim before access.own_parcel(_, family_id, _) { family_id == user.id }

  access.claims_for_report(db, report_id).map(((key, saved)) => {
    found = access.claimed_find(db, key)
    campground = access.known_campground(db, found.notice.campground_id)
    OwnClaim {
      find_id: key.0,
      notice: found.notice,
      campground: campground.name,
      pickup: campground.pickup,
      ships: campground.ships,
      answers: access.statement(db, user, key)?.answers
        else panic("a report's claims are its family's"),
      outcome: access.outcome_of(db, key, saved),
      is_on_shelf: found.status is :held,
      slip: access.own_slip(db, user.id, key.0),
      parcel: access.own_parcel(db, user.id, key.0),
    }
  })
}

// A withdrawn claim, as a report that could take it over shows it.
pub data MovableClaim { key find_id: Text, notice: Notice, campground: Text }

export query movable(user: User, db: State, report_id: Text) -> List<MovableClaim> {
  // It offers just the claims that `move` would take.
  claim succeeds == (db.reports.row(report_id)?.family_id == user.id)
  claim if succeeds and db.reports.row(report_id) is some(lost) {
    every find_id: Text {
      access.may_take_over(db, report_id, lost, find_id) == result.any(it => it.find_id == find_id)
    }
  }

  claim if succeeds and db.reports.row(report_id) is some(lost) {
    every shown in result { shown.notice.found_on >= lost.loss.last_had }
  }

  access.movable(db, report_id, access.own_report(db, user, report_id)).map(it => MovableClaim {
    find_id: it.find_id,
    notice: it.notice,
    campground: access.known_campground(db, it.notice.campground_id).name,
  })
}

export mutation send(
  user: User,
  edit db: State,
  edit tx: Tx,
  report_id: Text,
  find_id: Text,
  answers: Details,
) {
  // Refusing everyone would keep every rule, so this says that a proper claim is taken.
  spec is_suggested = (old db).reports.row(report_id) is some(lost)
    and (old db).finds.row(find_id) is some(found)
    and lost.family_id == user.id
    and access.is_on_offer(old db, report_id, lost, find_id)
    and matching.could_be_theirs(lost.loss, found.notice)
  claim if is_suggested and user.role == Role.family.rank() and not answers.is_blank() {
    succeeds and db.claims.row((find_id, user.id))?.standing == :open
  }

  access.check_family(user)
  saved = access.own_report(db, user, report_id)
  _ = access.suggested_notice(db, report_id, saved, find_id)
  if db.claims.has((find_id, user.id)) {
    fail calls.invalid("You've already claimed this find, and each family gets one try.")
  }

  if answers.is_blank() { fail calls.invalid(details.needs_an_answer) }

  email = tx.members.get(user.id)?.name else panic("the caller has an account")
  db.claims.insert((find_id, user.id), Claim { report_id, sent_at: tx.now })
  db.statements.insert((find_id, user.id), Private(user.id, Statement {
    answers,
    loss: saved.loss,
    email,
  }))
}

export mutation withdraw(user: User, edit db: State, find_id: Text) {
  saved = access.own_claim(db, user, find_id)
  match access.outcome_of(db, (find_id, user.id), saved) {
    :approved | :collected => fail calls.invalid(
      "A ranger has already approved this claim. If it isn't yours, tell the campground."
    )
    else => check_not_turned_down(saved)
  }

  db.claims.put((find_id, user.id), Claim { ..saved, standing: :withdrawn })
}

fn check_not_turned_down(saved: Claim) {
  match saved.standing {
    :declined => fail calls.invalid("A ranger has already declined this claim.")
    :not_collected => fail calls.invalid(
      "This find wasn't collected in time. If you still want it, tell the campground."
    )
    :open | :withdrawn => {}
  }
}

// Puts a withdrawn claim back, with the answers that it had.
export mutation renew(user: User, edit db: State, find_id: Text) {
  access.check_family(user)
  saved = access.own_claim(db, user, find_id)
  check_not_turned_down(saved)
  lost = access.own_report(db, user, saved.report_id)
  _ = access.fitting_notice(db, saved.report_id, lost, find_id)
  db.claims.put((find_id, user.id), Claim { ..saved, standing: :open })
}

// Puts a withdrawn claim back under another report, with that report's trip.
export mutation move(user: User, edit db: State, report_id: Text, find_id: Text) {
  spec is_offered = (old db).reports.row(report_id) is some(lost)
    and lost.family_id == user.id
    and access.may_take_over(old db, report_id, lost, find_id)
  claim succeeds == (is_offered and not roles.is_ranger(user.role))
  claim if succeeds {
    db.claims.row((find_id, user.id)) is some(sent)
      and sent.report_id == report_id
      and sent.standing is :open
  }

  access.check_family(user)
  (lost, saved) = (access.own_report(db, user, report_id), access.own_claim(db, user, find_id))
  if saved.standing is not :withdrawn {
    fail calls.invalid("Only a claim that you've withdrawn can move to another report.")
  }

  if saved.report_id == report_id {
    fail calls.invalid("That claim is already under this report.")
  }

  _ = access.fitting_notice(db, report_id, lost, find_id)
  key = (copy find_id, copy user.id)
  said = access.statement(db, user, key) else panic("a claim's answers are its family's")
  db.claims.put(key, Claim {
    ..saved,
    report_id,
    standing: :open,
    move_count: saved.move_count + 1,
  })

  db.statements.put(key, Private(user.id, Statement { ..said, loss: lost.loss }))
}

// Withdraws each of a report's claims that a ranger hasn't approved or declined.
pub fn withdraw_undecided(edit db: State, user: User, report_id: Str) {
  unapproved = access.claims_for_report(db, report_id).filter(((key, _)) => {
    some(:promised(to) | :returned(to)) = db.finds.get(key.0)?.status else return true
    to != user.id
  })

  withdraw_each(edit db.claims, user, unapproved.map(((key, _)) => copy key.0))
}

type ClaimTable = store.Table<ClaimKey, Claim, store.InMemory, ClaimIndexes>

// The loop is given this table alone, so that secrecy.stet can tell that it reads no other.
fn withdraw_each(edit sent: ClaimTable, user: User, find_ids: [Text]) {
  for find_id in find_ids {
    if sent.get((find_id, user.id)) is some(saved) and saved.standing is :open {
      sent.put((find_id, user.id), Claim { ..saved, standing: :withdrawn })
    }
  }
}
