// Proofs that withheld details make no difference to what a family is sent. Each makes one call in
// two worlds, where the second has any other withheld details at all. Nothing calls them.
//
// A test in secrecy.tests fails if a family is given a new call, so that it's added here.
import calls { Edit }
import server/backend { Now, Tx, User }
import server/private_rows { Private }
import server/store
import ../share/details { Details }
import ./account
import ./campgrounds
import ./claims
import ./report { Loss }
import ./reports
import ./searches
import ./state { State, Withheld }
import ./suggestions

pub type Secrets = store.Table<Text, Private<Withheld>>

// The second world is `db` with `other` in place of its withheld details.
pub data Worlds { db: State, other: Secrets }

fn with_secrets(db: State, secrets: Secrets) -> State {
  State { ..copy db, withheld: copy secrets }
}

// A refusal could give something away too, so those are compared as well.
type Reply<T, E> = sent(T) | refused(E)

fn reply<T, E>(ask: fn() -> T fails E) -> Reply<T, E> {
  :sent(ask() catch refusal { return :refused(refusal) })
}

fn Worlds.read_alike<T, E>(self, ask: fn(State) -> T fails E) -> ProofOnly<Bool> fails nothing {
  second_db = with_secrets(@db, @other)
  first = reply(() => ask(@db))
  second = reply(() => ask(second_db))
  proof_only(identical(first, second))
}

// The two have to differ in nothing else afterward either, or a later call could tell them apart.
// That includes the mail that's queued in `tx`.
// allow(lost-edit): Neither world is saved.
fn Worlds.write_alike<T, E>(
  self,
  tx: Tx,
  ask: fn(edit State, edit Tx) -> T fails E,
) -> ProofOnly<Bool> fails nothing {
  var first_db = copy @db, second_db = with_secrets(@db, @other)
  var first_tx = copy tx, second_tx = copy tx
  first = reply(() => ask(edit first_db, edit first_tx))
  second = reply(() => ask(edit second_db, edit second_tx))
  expected_db = with_secrets(first_db, second_db.withheld)
  proof_only(
    identical(first, second)
      and identical(first_tx, second_tx)
      and identical(expected_db, second_db)
  )
}

// ## A family's calls

pub fn queries_are_alike(
  worlds: Worlds,
  user: User,
  report_id: Text,
  find_id: Text,
) -> ProofOnly<Bool> fails nothing {
  claim result

  me = worlds.read_alike(db => account.me(user, db))
  places = worlds.read_alike(db => campgrounds.list(user, db))
  loss = worlds.read_alike(db => reports.loss(user, db, report_id))
  first_screen = worlds.read_alike(db => searches.mine(user, db))
  search = worlds.read_alike(db => searches.one(user, db, report_id))
  claim_form = worlds.read_alike(db => suggestions.one(user, db, report_id, find_id))
  proof_only(me and places and loss and first_screen and search and claim_form)
}

pub type ReportCall = add(Loss) | update(Edit<Loss>) | close | reopen

pub fn reporting_is_alike(
  worlds: Worlds,
  user: User,
  now: Now,
  start: Tx,
  id: Text,
  call: ReportCall,
) -> ProofOnly<Bool> fails nothing {
  claim result

  match call {
    :add(lost) =>
      worlds.write_alike(start, (db, tx) => reports.add(user, now, edit db, edit tx, lost))
    :update(change) =>
      worlds.write_alike(start, (db, _) => reports.update(user, now, edit db, id, change))
    :close => worlds.write_alike(start, (db, _) => reports.close(user, edit db, id))
    :reopen => worlds.write_alike(start, (db, _) => reports.reopen(user, edit db, id))
  }
}

pub type FindCall = dismiss | restore_dismissed | send(Details) | withdraw | renew

pub fn claiming_is_alike(
  worlds: Worlds,
  user: User,
  start: Tx,
  report_id: Text,
  find_id: Text,
  call: FindCall,
) -> ProofOnly<Bool> fails nothing {
  claim result

  worlds.write_alike(start, (db, tx) => match call {
    :dismiss => suggestions.dismiss(user, edit db, report_id, find_id)
    :restore_dismissed => suggestions.restore_dismissed(user, edit db, report_id)
    :send(answers) => claims.send(user, edit db, edit tx, report_id, find_id, answers)
    :withdraw => claims.withdraw(user, edit db, find_id)
    :renew => claims.renew(user, edit db, find_id)
  })
}
