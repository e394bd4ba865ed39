// The list of campgrounds, which everyone reads and a head ranger keeps.
import calls { Edit }
import unicode
import server/backend { Staff, Tx, User }
import ./access
import ./campground { Campground }
import ./roles
import ./state { State }

pub data ListedCampground { key id: Text, campground: Campground }

export query list(_user: User, db: State) -> List<ListedCampground> {
  db.campgrounds.all()
    .map(row => ListedCampground { id: row.key(), campground: row.value() })
    .sorted_by(listed => unicode.name_key(listed.campground.name))
}

// allow(mass-assignment): A head ranger sets every field of a campground.
export mutation add(staff: Staff, edit db: State, edit tx: Tx, campground: Campground) -> Text {
  roles.check_head_ranger(staff.role)
  id = tx.new_id()
  check_name_is_free(db, id, campground.name)
  db.campgrounds.insert(id, campground)
  id
}

// allow(mass-assignment): A head ranger sets every field of a campground.
export mutation update(
  staff: Staff,
  edit db: State,
  id: Text,
  change: Edit<Campground>,
) -> Campground {
  roles.check_head_ranger(staff.role)
  edited = change.over(access.campground(db, id))
  check_name_is_free(db, id, edited.name)
  db.campgrounds.put(id, edited)
  edited
}

// With two of the same name, a family could pick one and a ranger the other, and they'd never meet.
fn check_name_is_free(db: State, id: Str, name: Str) {
  for row in db.campgrounds.all() {
    if row.key() != id and unicode.name_key(row.value().name) == unicode.name_key(name) {
      fail calls.invalid("There's already a campground with that name.", field: "name")
    }
  }
}
