// What a family says about something that it has lost.
import time
import server/store
import ../share/kinds { Kind }
import ./find { Place }

pub type Title = Text
  where not it.is_blank() and it.char_count() <= 60, "Say what it is, in up to 60 characters."

// The id only tells a form's rows apart.
pub data Stay {
  key id: Int,
  campground_id: Text,
  site: Place = "",
  arrived: time.Date,
  left: time.Date,
}

pub data Loss { kind: Kind, title: Title, last_had: time.Date, stays: List<Stay> }

// `dismissed` has the ids of the finds that the family has said aren't theirs.
pub data Report { family_id: Text, loss: Loss, dismissed: List<Text> = [], is_closed: Bool = false }

pub data ReportIndexes { family: store.Index<Text> }

pub ReportIndexes is store.Indexes<Text, Report> {
  fn add_keys(edit self, _id: Text, report: Report) { @family.add(report.family_id) }
}
