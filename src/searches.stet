// What a family's screens show: each report, with how the search for it is going.
import server/backend { User }
import ./access
import ./claims { OwnClaim }
import ./report { Report }
import ./state { State }
import ./suggestions { Suggestion }
import ./trip { Trip }

pub data Search {
  key id: Text,
  trip: Trip,
  is_closed: Bool,
  is_looking: Bool,
  suggested: List<Suggestion>,
  dismissed_count: Int,
  claimed: List<OwnClaim>,
}

export query mine(user: User, db: State) -> List<Search> {
  claim succeeds and every search in result {
    every shown in search.suggested { shown.notice.found_on >= search.trip.last_had }
  }

  // It has each of the family's reports, and nobody else's.
  claim succeeds and every search in result { is_theirs_and_complete(db, user, search) }
  claim succeeds and every id: Text {
    if db.reports.row(id)?.family_id == user.id {
      any search in result { search.id == id }
    }
  }

  access.own_reports(db, user).map(((id, saved)) => search_for(db, user, id, saved))
}

export query one(user: User, db: State, id: Text) -> Search {
  claim if succeeds {
    db.reports.row(id) is some(saved)
      and every shown in result.suggested { shown.notice.found_on >= saved.loss.last_had }
  }

  claim succeeds == (db.reports.row(id)?.family_id == user.id)
  claim if succeeds { result.id == id and is_theirs_and_complete(db, user, result) }

  search_for(db, user, id, access.own_report(db, user, id))
}

spec fn is_theirs_and_complete(db: State, user: User, search: Search) -> Bool {
  db.reports.row(search.id) is some(saved)
    and saved.family_id == user.id
    and suggestions.is_best_list(db, search.id, saved, search.suggested)
}

fn search_for(db: State, user: User, id: Str, saved: Report) -> Search {
  claim result.trip.last_had == saved.loss.last_had

  Search {
    id,
    trip: trip.of(db, saved.loss),
    is_closed: saved.is_closed,
    is_looking: access.is_looking(db, id, saved),
    suggested: suggestions.for_report(db, id, saved),
    dismissed_count: saved.dismissed.size,
    claimed: claims.for_report(db, user, id),
  }
}
