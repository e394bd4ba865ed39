// Proofs that withheld details make no difference to what a family is sent. Each makes one call in
// two worlds, where the second has any other withheld details at all. Nothing calls them.
//
// A test in secrecy.tests fails if a family is given a new call, so that it's added here.
import calls { Edit, Seen }
import time
import server/backend { Now, Staff, Tx, User }
import server/private_rows { Private }
import server/store
import ../share/details { Details }
import ./account
import ./campgrounds
import ./cases { Version }
import ./claims
import ./decisions { Decision }
import ./finds { Posting }
import ./news
import ./report { Loss }
import ./reports
import ./searches
import ./shipment { Address }
import ./shipping
import ./state { State, Withheld }
import ./suggestions

pub type Secrets = store.Table<Text, Private<Withheld>>

// The second world is `db` with `other` in place of its withheld details.
pub data Worlds { db: State, other: Secrets }

fn with_secrets(db: State, secrets: Secrets) -> State {
  State { ..copy db, withheld: copy secrets }
}

// A refusal could give something away too, so those are compared as well.
type Reply<T, E> = sent(T) | refused(E)

fn reply<T, E>(ask: fn() -> T fails E) -> Reply<T, E> {
  :sent(ask() catch refusal { return :refused(refusal) })
}

fn Worlds.read_alike<T, E>(self, ask: fn(State) -> T fails E) -> ProofOnly<Bool> fails nothing {
  second_db = with_secrets(@db, @other)
  first = reply(() => ask(@db))
  second = reply(() => ask(second_db))
  proof_only(identical(first, second))
}

// One world while a change is made in it. `tx` has the mail that's queued.
pub data Run { db: State, tx: Tx }

fn Run.twin(self, other: Secrets) -> Run { Run { db: with_secrets(@db, other), tx: copy @tx } }

// If anything else differed after a change, a later call could tell the two worlds apart.
fn differ_only_in_secrets(first: State, second: State) -> ProofOnly<Bool> {
  expected = with_secrets(first, second.withheld)
  proof_only(identical(expected, second))
}

// ## A family's calls

pub fn queries_are_alike(
  worlds: Worlds,
  user: User,
  report_id: Text,
  find_id: Text,
) -> ProofOnly<Bool> fails nothing {
  claim result

  me = worlds.read_alike(db => account.me(user, db))
  places = worlds.read_alike(db => campgrounds.list(user, db))
  loss = worlds.read_alike(db => reports.loss(user, db, report_id))
  first_screen = worlds.read_alike(db => searches.mine(user, db))
  search = worlds.read_alike(db => searches.one(user, db, report_id))
  claim_form = worlds.read_alike(db => suggestions.one(user, db, report_id, find_id))
  movable = worlds.read_alike(db => claims.movable(user, db, report_id))
  proof_only(me and places and loss and first_screen and search and claim_form and movable)
}

// Editing a report and closing one have proofs of their own, since one search can't do it all.
pub type Change =
  | report(Loss)
  | reopen(report_id: Text)
  | dismiss(report_id: Text, find_id: Text)
  | restore_dismissed(report_id: Text)
  | send_claim(report_id: Text, find_id: Text, answers: Details)
  | withdraw(find_id: Text)
  | renew(find_id: Text)
  | move(report_id: Text, find_id: Text)

// Returns the id of a new report.
fn Run.make(edit self, user: User, now: Now, change: Change) -> Text? {
  match change {
    :report(lost) => return reports.add(user, now, edit @db, edit @tx, lost)
    :reopen(id) => reports.reopen(user, edit @db, id)
    :dismiss(id, find_id) => suggestions.dismiss(user, edit @db, id, find_id)
    :restore_dismissed(id) => suggestions.restore_dismissed(user, edit @db, id)
    :send_claim(id, find_id, answers) => claims.send(user, edit @db, edit @tx, id, find_id, answers)
    :withdraw(find_id) => claims.withdraw(user, edit @db, find_id)
    :renew(find_id) => claims.renew(user, edit @db, find_id)
    :move(id, find_id) => claims.move(user, edit @db, id, find_id)
  }

  none
}

// allow(lost-edit): Neither world is saved.
pub fn changes_are_alike(
  take first: Run,
  other: Secrets,
  user: User,
  now: Now,
  change: Change,
) -> ProofOnly<Bool> fails nothing {
  claim result

  var second = first.twin(other)
  first_reply = reply(() => first.make(user, now, change))
  second_reply = reply(() => second.make(user, now, change))
  prove identical(first_reply, second_reply)
  prove identical(first.db.reports, second.db.reports)
  prove if change is :send_claim(_, _, _) { identical(first.db.claims, second.db.claims) }
  prove if change is :move(_, _) { identical(first.db.claims, second.db.claims) }
  prove if change is :renew(_) { identical(first.db.claims, second.db.claims) }
  prove identical(first.db.claims, second.db.claims)
  prove identical(first.db.statements, second.db.statements)
  is_saved_alike = differ_only_in_secrets(first.db, second.db)
  proof_only(
    identical(first_reply, second_reply) and identical(first.tx, second.tx) and is_saved_alike
  )
}

// allow(lost-edit): Neither world is saved.
pub fn editing_is_alike(
  take first: Run,
  other: Secrets,
  user: User,
  now: Now,
  id: Text,
  edited: Edit<Loss>,
) -> ProofOnly<Bool> fails nothing {
  claim result

  var second = first.twin(other)
  first_reply = reply(() => reports.update(user, now, edit first.db, id, edited))
  second_reply = reply(() => reports.update(user, now, edit second.db, id, edited))
  is_saved_alike = differ_only_in_secrets(first.db, second.db)
  proof_only(
    identical(first_reply, second_reply) and identical(first.tx, second.tx) and is_saved_alike
  )
}

// allow(lost-edit): Neither world is saved.
pub fn closing_is_alike(take first: Run, other: Secrets, user: User, id: Text) -> ProofOnly<Bool>
    fails nothing {
  claim result

  var second = first.twin(other)
  first_reply = reply(() => reports.close(user, edit first.db, id))
  second_reply = reply(() => reports.close(user, edit second.db, id))
  prove identical(first_reply, second_reply)
  prove identical(first.db.reports, second.db.reports)
  prove identical(first.db.claims, second.db.claims)
  is_saved_alike = differ_only_in_secrets(first.db, second.db)
  proof_only(
    identical(first_reply, second_reply) and identical(first.tx, second.tx) and is_saved_alike
  )
}

pub type Postal = request(Address) | change_address(Edit<Address>) | cancel

// Returns a changed address.
fn Run.arrange(edit self, user: User, find_id: Text, postal: Postal) -> Address? {
  match postal {
    :request(address) => shipping.request(user, edit @db, edit @tx, find_id, address)
    :change_address(edited) =>
      return shipping.change_address(user, edit @db, edit @tx, find_id, edited)
    :cancel => shipping.cancel(user, edit @db, find_id)
  }

  none
}

// allow(lost-edit): Neither world is saved.
pub fn arranging_is_alike(
  take first: Run,
  other: Secrets,
  user: User,
  find_id: Text,
  postal: Postal,
) -> ProofOnly<Bool> fails nothing {
  claim result

  var second = first.twin(other)
  first_reply = reply(() => first.arrange(user, find_id, postal))
  second_reply = reply(() => second.arrange(user, find_id, postal))
  prove identical(first_reply, second_reply)
  prove identical(first.db.shipments, second.db.shipments)
  is_saved_alike = differ_only_in_secrets(first.db, second.db)
  proof_only(
    identical(first_reply, second_reply) and identical(first.tx, second.tx) and is_saved_alike
  )
}

// ## What rangers do
// A ranger's reply may depend on the details, and a refusal saves nothing. So these only show that
// a change that's accepted in both worlds carries no detail into another table.

// allow(lost-edit): Neither world is saved.
pub fn posting_is_alike(
  take first: Run,
  other: Secrets,
  staff: Staff,
  now: Now,
  posted: Posting,
  noted: Details,
) -> ProofOnly<Bool> fails nothing {
  claim result

  var second = first.twin(other)
  twin = Posting { ..posted, withheld: noted }
  (first_id, second_id) = (
    finds.post(staff, now, edit first.db, edit first.tx, posted),
    finds.post(staff, now, edit second.db, edit second.tx, twin),
  ) catch _ {
    return proof_only(true)
  }

  prove first_id == second_id
  differ_only_in_secrets(first.db, second.db)
}

// allow(lost-edit): Neither world is saved.
pub fn correcting_is_alike(
  take first: Run,
  other: Secrets,
  staff: Staff,
  now: Now,
  id: Text,
  seen: (Posting, Posting),
  edited: Posting,
  noted: Details,
) -> ProofOnly<Bool> fails nothing {
  claim result

  var second = first.twin(other)
  twin = Posting { ..edited, withheld: noted }
  {
    _ = finds.update(staff, now, edit first.db, edit first.tx, id, Edit.of(seen.0, edited))
    _ = finds.update(staff, now, edit second.db, edit second.tx, id, Edit.of(seen.1, twin))
  } catch _ {
    return proof_only(true)
  }

  prove identical(first.db.finds, second.db.finds)
  differ_only_in_secrets(first.db, second.db)
}

// allow(lost-edit): Neither world is saved.
pub fn deciding_is_alike(
  take first: Run,
  other: Secrets,
  staff: Staff,
  decision: Decision,
) -> ProofOnly<Bool> fails nothing {
  claim result

  var second = first.twin(other)
  {
    decisions.rule(staff, edit first.db, edit first.tx, decision)
    decisions.rule(staff, edit second.db, edit second.tx, decision)
  } catch _ {
    return proof_only(true)
  }

  prove identical(first.db.finds, second.db.finds)
  prove identical(first.db.events, second.db.events)
  differ_only_in_secrets(first.db, second.db)
}

// The find is shipped with `typed` as its tracking number, or else handed over on that code.
// allow(lost-edit): Neither world is saved.
pub fn leaving_is_alike(
  take first: Run,
  other: Secrets,
  staff: Staff,
  seen: Seen<Version>,
  family_id: Text,
  typed: Text,
  is_shipped: Bool,
) -> ProofOnly<Bool> fails nothing {
  claim result

  var second = first.twin(other)
  {
    if is_shipped {
      decisions.ship(staff, edit first.db, edit first.tx, seen, family_id, typed)
      decisions.ship(staff, edit second.db, edit second.tx, seen, family_id, typed)
    } else {
      decisions.hand_over(staff, edit first.db, edit first.tx, seen, family_id, typed)
      decisions.hand_over(staff, edit second.db, edit second.tx, seen, family_id, typed)
    }
  } catch _ {
    return proof_only(true)
  }

  prove identical(first.db.finds, second.db.finds)
  prove identical(first.db.events, second.db.events)
  prove identical(first.db.shipments, second.db.shipments)
  differ_only_in_secrets(first.db, second.db)
}

// allow(lost-edit): Neither world is saved.
pub fn retiring_is_alike(
  take first: Run,
  other: Secrets,
  staff: Staff,
  seen: Seen<Version>,
  is_retired: Bool,
) -> ProofOnly<Bool> fails nothing {
  claim result

  var second = first.twin(other)
  {
    decisions.set_retired(staff, edit first.db, edit first.tx, seen, is_retired)
    decisions.set_retired(staff, edit second.db, edit second.tx, seen, is_retired)
  } catch _ {
    return proof_only(true)
  }

  prove identical(first.db.finds, second.db.finds)
  differ_only_in_secrets(first.db, second.db)
}

// ## The mail

// This covers whom a letter is for and what it says. A proof can't follow it through the queue.
pub fn mail_is_alike(
  worlds: Worlds,
  staff: Staff,
  report_id: Text,
  find_id: Text,
  reminder_of: time.Date?,
) -> ProofOnly<Bool> fails nothing {
  claim result

  audience = worlds.read_alike(db => news.audience(db, staff, find_id))
  unlucky = worlds.read_alike(db => news.unlucky(db, staff, find_id))
  letter = worlds.read_alike(db => news.write_letter(db, report_id, find_id, reminder_of))
  proof_only(audience and unlucky and letter)
}
