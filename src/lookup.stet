// How what a ranger types in the desk's search box is compared with an entry.
import ../share/words
import ./approval { code_length }

pub type Typed = Text where it.char_count() <= 100, "Keep it to 100 characters."

// `spellings` are the codes that the word could be part of, along with its neighbors.
data Term { word: Text, spellings: List<Text> }

// A search, split up once for all of the entries.
pub type Lookup { pub readonly typed: Text, terms: List<Term> }

pub fn Lookup.new(typed: Str) -> Lookup {
  all = words.plain_words(typed)
  Lookup {
    typed,
    terms: List.filled_by(all.size, at => Term { word: all[at], spellings: spellings(all, at) }),
  }
}

// Joins each run of words that includes the one at `at`, and is as long as a code.
fn spellings(all: [Text], at: Size) -> List<Text> {
  var found = List<Text>()
  for start in max(0, at + 1 - code_length)..=at {
    for end in at + 1..=min(all.size, start + code_length) {
      run = all[start..end].join("")
      if run.size == code_length { found.push(run) }
    }
  }

  found
}

// `shown` is the entry's text. Its code is only tested whole, by `is_code`, since a ranger who
// could search for the start of a code could work it out a digit at a time.
pub fn Lookup.matches(self, shown: Str, is_code: fn(Str) -> Bool) -> Bool {
  // Whatever would hand a find over also finds it, however that splits into words.
  if is_code(@typed) { return true }

  said = words.plain_words(shown)
  not @terms.is_empty() and @terms.all(term => {
    said.any(word => word.starts_with(term.word)) or term.spellings.any(it => is_code(it))
  })
}
