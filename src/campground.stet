// A place where families stay and rangers find things. A form shows the message after each `where`.
import json { Json }

pub type CampgroundName = Text
  where not it.is_blank() and it.char_count() <= 60, "Enter a name of up to 60 characters."

pub type Pickup = Text
  where not it.is_blank() and it.char_count() <= 300,
    "Say where and when to collect things, in up to 300 characters."

pub data Campground { name: CampgroundName, pickup: Pickup, ships: Bool = false }

// All of a campground is public, so the page gets the row as it's saved.
pub Campground is Json
