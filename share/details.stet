// What identifies an item. A ranger notes these and withholds them, and a family gives its own as
// answers. The questions depend only on the kind of item, so they don't hint at what was noted.
import ./kinds { Kind }

pub table Topic | label: Str {
  color         | "Color"
  brand         | "Brand"
  marking       | "Markings"
  wear          | "Wear"
  special       | "Particulars"
}

pub fn Topic.question(self, kind: Kind) -> Text {
  match self {
    :color => "What color is it?"
    :brand => "What brand or make is it?"
    :marking => "Does it have a name, a sticker or a pattern?"
    :wear => "Is it worn, damaged or mended anywhere?"
    :special => kind.question
  }
}

// A blank one means that it wasn't noted, or that the family doesn't know.
pub type Detail = Text where it.char_count() <= 120, "Keep it to 120 characters."

pub data Details {
  color: Detail = "",
  brand: Detail = "",
  marking: Detail = "",
  wear: Detail = "",
  special: Detail = "",
}

pub fn Details.about(self, topic: Topic) -> Text {
  match topic {
    :color => @color
    :brand => @brand
    :marking => @marking
    :wear => @wear
    :special => @special
  }
}

pub fn Details.is_blank(self) -> Bool { Topic.all.all(topic => @about(topic).is_blank()) }

pub const needs_an_answer = "Answer at least one question, so that rangers can tell it's yours."
