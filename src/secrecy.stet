// Proofs that withheld details make no difference to what a family is sent. Each makes a reply,
// replaces one find's details with any others, and makes the reply again. Nothing calls them.
import server/backend { User }
import ../share/details { Details }
import ./searches
import ./state { State }
import ./suggestions

// A refusal could give something away too, so those are compared as well.
type Reply<T, E> = sent(T) | refused(E)

fn reply<T, E>(ask: fn() -> T fails E) -> Reply<T, E> {
  :sent(ask() catch refusal { return :refused(refusal) })
}

pub data Swap { find_id: Text, other: Details }

fn Swap.apply(self, edit db: State) { db.withheld.put(@find_id, state.for_rangers(@other)) }

pub fn first_screen_is_the_same(edit db: State, user: User, swap: Swap) -> ProofOnly<Bool>
    fails nothing {
  claim result

  before = reply(() => searches.mine(user, db))
  swap.apply(edit db)
  after = reply(() => searches.mine(user, db))
  proof_only(identical(before, after))
}

pub fn report_is_the_same(edit db: State, user: User, id: Text, swap: Swap) -> ProofOnly<Bool>
    fails nothing {
  claim result

  before = reply(() => searches.one(user, db, id))
  swap.apply(edit db)
  after = reply(() => searches.one(user, db, id))
  proof_only(identical(before, after))
}

pub fn claim_form_is_the_same(
  edit db: State,
  user: User,
  report_id: Text,
  find_id: Text,
  swap: Swap,
) -> ProofOnly<Bool> fails nothing {
  claim result

  before = reply(() => suggestions.one(user, db, report_id, find_id))
  swap.apply(edit db)
  after = reply(() => suggestions.one(user, db, report_id, find_id))
  proof_only(identical(before, after))
}
