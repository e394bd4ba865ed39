// Who may see and do what. Queries and mutations get their rows from these functions, and don't
// test the user themselves.
import calls
import ./campground { Campground }
import ./state { State }

// Everyone who is signed in may see every campground.
pub fn campground(db: State, id: Str) -> Campground {
  db.campgrounds.get(id) else fail calls.not_found("We don't know that campground.")
}
