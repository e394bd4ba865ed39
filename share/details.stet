// What identifies an item. A ranger notes these and withholds them, and a family gives its own as
// answers. The questions depend only on the kind of item, so they don't hint at what was noted.
import ./kinds { Kind }
import ./words

pub table Topic | label: Str {
  color         | "Color"
  brand         | "Brand"
  marking       | "Markings"
  wear          | "Wear"
  special       | "Particulars"
}

pub fn Topic.question(self, kind: Kind) -> Text {
  match self {
    :color => "What color is it?"
    :brand => "What brand or make is it?"
    :marking => "Does it have a name, a sticker or a pattern?"
    :wear => "Is it worn, damaged or mended anywhere?"
    :special => kind.question
  }
}

// A blank one means that it wasn't noted, or that the family doesn't know.
pub type Detail = Text where it.char_count() <= 120, "Keep it to 120 characters."

pub data Details {
  color: Detail = "",
  brand: Detail = "",
  marking: Detail = "",
  wear: Detail = "",
  special: Detail = "",
}

pub fn Details.about(self, topic: Topic) -> Text {
  match topic {
    :color => @color
    :brand => @brand
    :marking => @marking
    :wear => @wear
    :special => @special
  }
}

pub fn Details.is_blank(self) -> Bool { Topic.all.all(topic => @about(topic).is_blank()) }

// Returns a topic whose whole answer could be copied from the public text.
pub fn Details.given_away_by(self, description: Str, place: Str) -> Topic? {
  // It's only chance if a size 12 shoe is found at site 12.
  public =
    words.key_words(description) + words.key_words(place).filter(word => word.to_int() is none)
  Topic.all.first_where(topic => {
    secret = words.key_words(@about(topic))
    not secret.is_empty() and secret.all(word => public.has(word))
  })
}

expect Details { color: "Red" }.given_away_by("A red kite", "") == :color
expect Details { color: "Red" }.given_away_by("A kite, the one that's tattered", "") is none
expect Details { marking: "Star on the kite" }.given_away_by("A kite", "") is none
expect Details { brand: "Keen" }.given_away_by("Sandals", "In a Keen box") == :brand
expect Details { special: "12" }.given_away_by("Sandals", "Site 12") is none
expect Details { marking: "'Sam'" }.given_away_by("Bottle marked Sam", "") == :marking
expect Details { marking: "Sam" }.given_away_by("Bottle marked 'Sam'", "") == :marking
