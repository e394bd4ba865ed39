// What's waiting for the rangers: claims to decide, finds to hand over or ship, and things to look
// out for.
import fields
import time
import server/backend { Now, Staff }
import server/http
import server/members { Members }
import ../share/kinds { Kind }
import ../share/places { place_text }
import ../share/words
import ./access
import ./account
import ./approval { Deadline }
import ./cases
import ./finds { ListedFind }
import ./lookup { Lookup, Typed }
import ./state { database, State }
import ./trip

// `family` and `percent` are those of the claim that leads, or that was approved.
pub data Chore {
  find: ListedFind,
  family: Text,
  percent: Int,
  rival_count: Int,
  deadline: Deadline?,
}

pub data Desk {
  to_decide: List<Chore>,
  to_hand_over: List<Chore>,
  to_ship: List<Chore>,
  shelf_count: Int,
  missing_count: Int,
  returned_count: Int,
  has_campgrounds: Bool,
  is_narrowed: Bool = false,  // by a search
}

export query today(request: http.Request, staff: Staff, now: Now, search: Typed = "") -> Desk {
  accounts = database.members()
  database.read(request, db => searched(db, accounts, staff, now, search))
}

fn searched(db: State, accounts: Members, staff: Staff, now: Moment, search: Str) -> Desk {
  // A find is listed if the search is the code that its family is shown, in any spacing.
  claim every find_id: Text {
    every family_id: Text {
      if succeeds
          and access.own_slip(db, family_id, find_id)?.code == words.without_spaces(search) {
        is_on_its_way(result, find_id)
      }
    }
  }

  narrowed(db, desk_of(db, accounts, staff, now), search)
}

fn narrowed(db: State, take whole: Desk, search: Str) -> Desk {
  claim keeps_order(result.to_decide, whole.to_decide)
    and keeps_order(result.to_hand_over, whole.to_hand_over)
    and keeps_order(result.to_ship, whole.to_ship)
  claim result.shelf_count == whole.shelf_count
    and result.missing_count == whole.missing_count
    and result.returned_count == whole.returned_count
  claim if search.is_blank() { result == whole }
  claim every find_id: Text {
    if is_on_its_way(whole, find_id) and access.is_present_code(db, find_id, search) {
      is_on_its_way(result, find_id)
    }
  }

  if search.is_blank() { return whole }
  wanted = Lookup(search)
  Desk {
    ..whole,
    to_decide: whole.to_decide.filter(it => is_match(db, it, wanted)),
    to_hand_over: whole.to_hand_over.filter(it => is_match(db, it, wanted)),
    to_ship: whole.to_ship.filter(it => is_match(db, it, wanted)),
    is_narrowed: true,
  }
}

spec fn keeps_order(left: [Chore], all: [Chore]) -> Bool { left == all.filter(it => left.has(it)) }

// It's under "Awaiting pickup" or "To ship".
spec fn is_on_its_way(shown: Desk, find_id: Text) -> Bool {
  (any it in shown.to_hand_over { it.find.id == find_id })
    or (any it in shown.to_ship { it.find.id == find_id })
}

fn is_match(db: State, chore: Chore, wanted: Lookup) -> Bool {
  spot = place_text(chore.find.campground, chore.find.place)
  shown = "{chore.family} {chore.find.description} {spot}"
  wanted.matches(shown, typed => access.is_present_code(db, chore.find.id, typed))
}

// Other things being equal, each list has the find that was posted first at the top.
fn desk_of(db: State, accounts: Members, staff: Staff, now: Moment) -> Desk {
  claim every find_id: Text {
    if succeeds and db.finds.row(find_id)?.status is some(:promised(_)) {
      is_on_its_way(result, find_id)
    }
  }

  all = access.all_finds(db, staff)
    .map(((id, saved)) => finds.listed(db, accounts, staff, id, saved))
  prove every find_id: Text {
    if db.finds.row(find_id)?.status is some(:promised(_)) {
      any it in all { it.id == find_id and it.stage is :promised | :to_ship }
    }
  }

  Desk {
    to_decide: chores(db, accounts, staff, now, all.filter(it => it.stage is :claimed)),
    to_hand_over: chores(db, accounts, staff, now, all.filter(it => it.stage is :promised))
      .sorted_by(urgency),
    to_ship: chores(db, accounts, staff, now, all.filter(it => it.stage is :to_ship))
      .sorted_by(chore => place_in_line(db, chore)),
    shelf_count: all.count(it => it.stage is :unclaimed | :claimed),
    missing_count: access.still_missing(db, accounts, staff).size,
    returned_count: all.count(it => it.stage is :returned),
    has_campgrounds: db.campgrounds.size() > 0,
  }
}

// An approval with no deadline is from before there were any, so it has waited longest.
fn urgency(chore: Chore) -> Int {
  Int(chore.deadline?.day.day_number() else return Int.min_value())
}

fn place_in_line(db: State, chore: Chore) -> Text {
  db.shipments.get(chore.find.id)?.request_id else panic("its stage says that it has a request")
}

fn chores(
  db: State,
  accounts: Members,
  staff: Staff,
  now: Moment,
  claimed: [ListedFind],
) -> List<Chore> {
  claim if succeeds {
    every listed in claimed {
      any it in result { it.find.id == listed.id }
    }
  }

  claimed.map(listed => {
    running =
      cases.ranking(db, accounts, staff, listed.id).filter(it => it.outcome is :waiting | :approved)
    leader = running.first() else panic("its stage says that it has a claim")
    Chore {
      find: listed,
      family: account.name_of(db, leader.family_id),
      percent: leader.agreement.percent,
      rival_count: running.size - 1,
      deadline: access.deadline(db, listed.id, now),
    }
  })
}

pub data MissingItem {
  key id: Text,
  title: Text,
  kind: Kind,
  places: Text,
  last_had: time.Date,
  family: Text,
}

pub MissingItem is fields.Fields

export query missing(request: http.Request, staff: Staff) -> List<MissingItem> {
  accounts = database.members()
  database.read(request, db => missing_items(db, accounts, staff))
}

fn missing_items(db: State, accounts: Members, staff: Staff) -> List<MissingItem> {
  access.still_missing(db, accounts, staff).map(((id, saved)) => {
    trip.Trip { kind, title, last_had, stops } = trip.of(db, saved.loss)
    spots = stops
      .filter(stop => stop.left >= last_had)
      .map(stop => place_text(stop.campground, stop.site))
    MissingItem {
      id,
      title,
      kind,
      places: spots.join("; "),
      last_had,
      family: account.name_of(db, saved.family_id),
    }
  })
}
