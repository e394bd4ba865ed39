// Something that a ranger has found. Its withheld details are saved apart from it, so no code that
// is given a Find can depend on them.
import time
import server/store
import ../share/kinds { Kind }

pub type Description = Text
  where not it.is_blank() and it.char_count() <= 100, "Describe it in up to 100 characters."

pub type Place = Text where it.char_count() <= 60, "Keep it to 60 characters."

// The part of a find that families may be shown.
pub data Notice {
  kind: Kind,
  description: Description,
  campground_id: Text,
  place: Place = "",
  found_on: time.Date,
}

// A retired find has been donated or thrown away, or was posted by mistake.
pub type Status = held | promised(family_id: Text) | returned(family_id: Text) | retired

pub fn may_follow(earlier: Status, later: Status) -> Bool {
  // Once one family has taken it home, it can never go to another.
  claim if result and earlier is :returned(_) { later == earlier }

  // While it's promised to one family, it can't be promised or handed to another.
  claim if result
      and earlier is :promised(first)
      and later is :promised(second) | :returned(second) {
    first == second
  }

  // It's only handed over to the family that it was promised to.
  claim if result and later is :returned(to) and earlier != later { earlier == :promised(to) }

  match (earlier, later) {
    (:held, :promised(_) | :retired) => true
    (:promised(_) | :retired, :held) => true
    (:promised(promised_to), :returned(handed_to)) => promised_to == handed_to
    else => earlier == later
  }
}

pub data Find { notice: Notice, status: Status = :held }

// `shelf` has the finds that are still held, by the name of their kind.
pub data FindIndexes { shelf: store.Index<Text> }

pub FindIndexes is store.Indexes<Text, Find> {
  fn add_keys(edit self, _id: Text, find: Find) {
    if find.status is :held { @shelf.add(find.notice.kind.name) }
  }
}
