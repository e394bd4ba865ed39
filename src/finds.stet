// How rangers post finds, correct them and look through them.
import calls { Edit }
import fields
import time
import server/backend { Now, Staff, Tx }
import server/http
import server/members { Members }
import ../share/details { Details }
import ../share/kinds { Kind }
import ./access
import ./dates
import ./find { Find, Notice }
import ./giveaway
import ./history
import ./news
import ./state { database, State }

// All that a ranger enters about a find.
pub data Posting { notice: Notice, withheld: Details }

pub type Stage = unclaimed | claimed | promised | to_ship | returned | retired

pub data ListedFind {
  key id: Text,
  description: Text,
  kind: Kind,
  campground: Text,
  place: Text,
  found_on: time.Date,
  stage: Stage,
}

pub ListedFind is fields.Fields

export query list(request: http.Request, staff: Staff) -> List<ListedFind> {
  accounts = database.members()
  database.read(request, db => {
    access.all_finds(db, staff)
      .reversed()
      .map(((id, saved)) => listed(db, accounts, staff, id, saved))
  })
}

pub fn listed(db: State, accounts: Members, staff: Staff, id: Str, saved: Find) -> ListedFind {
  Notice { description, kind, campground_id, place, found_on } = saved.notice
  stage: Stage = match saved.status {
    :held if has_waiting_claim(db, accounts, staff, id) => :claimed
    :held => :unclaimed
    :promised(_) if db.shipments.has(id) => :to_ship
    :promised(_) => :promised
    :returned(_) => :returned
    :retired => :retired
  }

  campground = access.known_campground(db, campground_id).name
  ListedFind { id, description, kind, campground, place, found_on, stage }
}

fn has_waiting_claim(db: State, accounts: Members, staff: Staff, id: Str) -> Bool {
  access.claims_on(db, staff, id)
    .any(((key, saved)) => access.outcome_for_rangers(db, accounts, key, saved) is :waiting)
}

export query posting(staff: Staff, db: State, id: Text) -> Posting { posting_of(db, staff, id) }

fn posting_of(db: State, staff: Staff, id: Str) -> Posting {
  Posting { notice: access.find(db, staff, id).notice, withheld: access.withheld(db, staff, id) }
}

export mutation post(staff: Staff, now: Now, edit db: State, edit tx: Tx, posted: Posting) -> Text {
  check_posting(db, posted, now)
  id = tx.new_id()
  db.finds.insert(id, Find { notice: posted.notice })
  db.withheld.insert(id, state.for_rangers(posted.withheld))
  history.record(edit db, edit tx, id, :posted)
  news.tell(edit tx, news.audience(db, staff, id), id)
  id
}

export mutation update(
  staff: Staff,
  now: Now,
  edit db: State,
  edit tx: Tx,
  id: Text,
  change: Edit<Posting>,
) -> Posting {
  saved = access.find(db, staff, id)
  if saved.status is not :held {
    fail calls.invalid("This find is no longer on the shelf, so it can't be edited.")
  }

  edited = change.over(posting_of(db, staff, id))
  check_posting(db, edited, now)
  if edited.notice.kind != saved.notice.kind and db.claims.count_under(id) > 0 {
    fail calls.invalid(
      "Families have answered this kind's questions, so the kind can't change. Retire the find and post it again."
    )
  }

  already_told = news.audience(db, staff, id)
  db.finds.put(id, Find { ..saved, notice: edited.notice })
  db.withheld.put(id, state.for_rangers(edited.withheld))
  history.record(edit db, edit tx, id, :edited)
  news.tell(edit tx, news.audience(db, staff, id).filter(it => not already_told.has(it)), id)
  edited
}

fn check_posting(db: State, posted: Posting, now: Moment) {
  Posting { notice, withheld } = posted
  _ = access.campground(db, notice.campground_id)
  dates.check_has_come(notice.found_on, now, "notice.found_on")
  if withheld.is_blank() {
    fail calls.invalid("Note at least one detail to withhold, so that claims can be tested.")
  }

  if giveaway.given_away(withheld, notice.description, notice.place) is some(topic) {
    fail calls.invalid(
      "What families will see gives away the {topic.label.lower_ascii()}. Leave that out.",
      field: "notice.description",
    )
  }
}
