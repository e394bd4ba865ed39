// How what a ranger types in the desk's search box is compared with an entry.
import ../share/words

pub type Typed = Text where it.char_count() <= 100, "Keep it to 100 characters."

// A search, split up once for all of the entries.
pub type Lookup { terms: List<Text> }

pub fn Lookup.new(typed: Str) -> Lookup { Lookup { terms: words.plain_words(typed) } }

// `shown` is the text that's searched.
pub fn Lookup.matches(self, shown: Str) -> Bool {
  said = words.plain_words(shown)
  not @terms.is_empty() and @terms.all(term => said.any(word => word.starts_with(term)))
}
