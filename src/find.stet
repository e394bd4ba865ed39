// Something that a ranger has found. Its withheld details are saved apart from it, so no code that
// is given a Find can depend on them.
import time
import server/store
import ../share/kinds { Kind }

pub type Description = Text
  where not it.is_blank() and it.char_count() <= 100, "Describe it in up to 100 characters."

pub type Place = Text where it.char_count() <= 60, "Keep it to 60 characters."

// The part of a find that families may be shown.
pub data Notice {
  kind: Kind,
  description: Description,
  campground_id: Text,
  place: Place = "",
  found_on: time.Date,
}

// A retired find has been donated or thrown away, or was posted by mistake.
pub type Status = held | promised(family_id: Text) | returned(family_id: Text) | retired

pub data Find { notice: Notice, status: Status = :held }

// `shelf` has the finds that are still held, by the name of their kind.
pub data FindIndexes { shelf: store.Index<Text> }

pub FindIndexes is store.Indexes<Text, Find> {
  fn add_keys(edit self, _id: Text, find: Find) {
    if find.status is :held { @shelf.add(find.notice.kind.name) }
  }
}
