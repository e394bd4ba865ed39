// Everything that a ranger needs to decide about one find.
import server/backend { Now, Staff, User }
import server/http
import server/members { Members }
import ../share/details { Details }
import ./access
import ./account
import ./agreement { Agreement }
import ./approval { Deadline }
import ./family_claim { Absence, Claim, ClaimKey, Outcome, Standing, Statement }
import ./finds { ListedFind }
import ./history
import ./matching { Clues }
import ./shipment { Parcel }
import ./state { database, State }
import ./trip { Trip }

pub data Claimant {
  key family_id: Text,
  name: Text,
  email: Text,
  sent_at: Moment,
  outcome: Outcome,
  paused_for: List<Absence>,
  agreement: Agreement,
  trip: Trip,
  clues: Clues?,  // This is none if the find has been edited, and no longer fits their trip.
  other_claims: List<Outcome>,  // These are for the same lost item.
}

// What a decision rests on. It changes with each edit, decision, new claim, withdrawal, move and
// pause, with each change to a request for shipping, and when a claimant is given another find for
// the same lost item.
pub data Version { find_id: Text, event_count: Int, claims: List<ClaimVersion>, request: Text? }

pub data ClaimVersion {
  standing: Standing,
  paused_for: List<Absence>,
  move_count: Int,
  is_given_another: Bool,
}

pub data Case {
  find: ListedFind,
  withheld: Details,
  claimants: List<Claimant>,
  deadline: Deadline?,  // A find has a code just when it has a deadline.
  may_skip_code: Bool,
  parcel: Parcel?,
  history: List<history.Entry>,
  version: Version,
}

export query one(request: http.Request, staff: Staff, now: Now, id: Text) -> Case {
  accounts = database.members()
  database.read(request, db => Case {
    find: finds.listed(db, accounts, staff, id, access.find(db, staff, id)),
    withheld: access.withheld(db, staff, id),
    claimants: ranking(db, accounts, staff, id).map(it => claimant(db, accounts, staff, id, it)),
    deadline: access.deadline(db, id, now),
    may_skip_code: access.may_skip_code(staff),
    parcel: access.parcel(db, staff, id),
    history: history.newest_first(db, staff, id),
    version: version(db, accounts, staff, id),
  })
}

pub fn version(db: State, accounts: Members, staff: Staff, find_id: Str) -> Version {
  claims = access.claims_on(db, staff, find_id).map(((key, saved)) => ClaimVersion {
    standing: saved.standing,
    paused_for: paused_for(db, accounts, key, saved),
    move_count: saved.move_count,
    is_given_another: other_claims(db, key, saved).any(it => it is :approved | :collected),
  })

  Version {
    find_id,
    event_count: db.events.count_under(find_id),
    claims,
    request: db.shipments.get(find_id)?.revision,
  }
}

// This is empty unless the claim is paused.
fn paused_for(db: State, accounts: Members, key: ClaimKey, saved: Claim) -> List<Absence> {
  if access.outcome_for_rangers(db, accounts, key, saved) is not :paused { return [] }
  access.absences(db, accounts, key, saved)
}

fn other_claims(db: State, key: ClaimKey, saved: Claim) -> List<Outcome> {
  access.claims_for_report(db, saved.report_id)
    .filter(((other_key, _)) => other_key != key)
    .map(((other_key, other)) => access.outcome_of(db, other_key, other))
}

pub data Ranked { family_id: Text, saved: Claim, outcome: Outcome, agreement: Agreement }

table place_of(outcome: Outcome) -> Int {
  :waiting or :approved or :collected => 0
  :paused                             => 1
  :declined or :not_collected or :withdrawn or :unavailable => 2
}

// Those who are still in the running come first, and then those who agree best. The desk calls this
// for every find, so it mustn't look at any other's claims.
pub fn ranking(db: State, accounts: Members, staff: Staff, find_id: Str) -> List<Ranked> {
  withheld = access.withheld(db, staff, find_id)
  description = access.find(db, staff, find_id).notice.description
  var all = access.claims_on(db, staff, find_id).map(((key, saved)) => Ranked {
    family_id: key.1,
    outcome: access.outcome_for_rangers(db, accounts, key, saved),
    agreement: agreement.between(withheld, statement(db, staff, key).answers, description),
    saved,
  })

  all.sort_by(it => (place_of(it.outcome), -it.agreement.percent, it.saved.sent_at))
  all
}

fn statement(db: State, staff: Staff, key: ClaimKey) -> Statement {
  access.statement(db, User.of_staff(staff), key) else panic("rangers may read every claim")
}

fn claimant(db: State, accounts: Members, staff: Staff, find_id: Str, ranked: Ranked) -> Claimant {
  Ranked { family_id, saved, outcome, agreement } = ranked
  key = (Text(find_id), copy family_id)
  (notice, said) = (access.find(db, staff, find_id).notice, statement(db, staff, key))
  Claimant {
    family_id,
    name: account.name_of(db, family_id),
    email: said.email,
    sent_at: saved.sent_at,
    outcome,
    paused_for: paused_for(db, accounts, key, saved),
    agreement,
    trip: trip.of(db, said.loss),
    clues: if matching.could_be_theirs(said.loss, notice) {
      matching.clues(said.loss, notice)
    } else {
      none
    },
    other_claims: other_claims(db, key, saved),
  }
}
