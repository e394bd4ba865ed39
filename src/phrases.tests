// Words for tests to draw, and ways to join them into a detail, an answer or a description.

// Each of these words counts, and no two are alike.
pub type Term =
  | mia
  | leo
  | written
  | inside
  | tag
  | left
  | ear
  | torn
  | seam
  | hydro
  | flask
  | jellycat
  | r
  | s

// Two of these are already longer than a detail may be.
pub type Terms = List<Term> where it.size <= 20

pub fn phrase(terms: [Term]) -> Text { terms.map(term => Text(term.name)).join(" on the ") }

pub table Gap   | text: Str {
  nothing       | ""
  space         | " "
  dot           | "."
  hyphen        | "-"
  dot_and_space | ". "
}

// A word, and what comes after it in each of three texts.
pub data Piece { term: Term, has_article: Bool, noted: Gap, answer: Gap, public: Gap }

pub type Pieces = List<Piece> where 1 <= it.size <= 8

pub fn spaced(pieces: [Piece], gap_of: fn(Piece) -> Gap) -> Text {
  var text = ""
  for piece in pieces {
    gap = gap_of(piece).text
    if piece.has_article { text.add("The{gap}") }
    text.add("{piece.term.name}{gap}")
  }

  text
}
