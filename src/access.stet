// Who may see and do what. Queries and mutations get their rows from these functions, and don't
// test the user themselves.
import calls
import server/backend { Staff, User }
import server/private_rows
import ../share/details { Details }
import ./campground { Campground }
import ./find { Find }
import ./report { Report }
import ./roles
import ./state { State }

// Everyone who is signed in may see every campground.
pub fn campground(db: State, id: Str) -> Campground {
  db.campgrounds.get(id) else fail calls.not_found("We don't know that campground.")
}

// This is for an id that comes from a saved row.
pub fn known_campground(db: State, id: Str) -> Campground {
  db.campgrounds.get(id) else panic("it was checked when it was saved, and none is ever removed")
}

// ## What a family sees

pub fn check_family(user: User) {
  if roles.is_ranger(user.role) {
    fail calls.forbidden(
      "Rangers can see the withheld details, so they can't report or claim things."
    )
  }
}

pub fn own_report(db: State, user: User, id: Str) -> Report {
  claim if succeeds { result.family_id == user.id }

  if db.reports.get(id) is some(saved) and saved.family_id == user.id { return saved }
  fail calls.not_found("You have no such report.")
}

// Gives each with its id, newest first.
pub fn own_reports(db: State, user: User) -> List<(Text, Report)> {
  db.reports.all_with_key(it => it.family, user.id).reversed().to_list()
}

// ## What rangers see

pub fn find(db: State, _staff: Staff, id: Str) -> Find {
  db.finds.get(id) else fail calls.not_found("There's no such find.")
}

pub fn withheld(db: State, staff: Staff, find_id: Str) -> Details {
  claim if succeeds { staff.role > roles.Role.family.rank() }

  if not roles.is_ranger(staff.role) { fail calls.forbidden("Only rangers can see that.") }
  stored = db.withheld.get(find_id) else fail calls.not_found("There's no such find.")
  stored.read(private_rows.read_as(stored.owner))?.noted else panic("it's read as its owner")
}
