import ./approval { Code }

// The entry's code is 004207.
fn is_match(typed: Str, shown: Str) -> Bool {
  Lookup(typed).matches(shown, it => Code { number: 4_207 }.is_typed_as(it))
}

test is_match {
  "rab", "Stuffed rabbit"                => true
  "abbit", "Stuffed rabbit"              => false
  "rabbits", "Stuffed rabbit"            => false
  "stuffedrabbit", "Stuffed rabbit"      => false
  " RAB\u{a0}stu rab ", "Stuffed rabbit" => true
  "rab kite", "Stuffed rabbit"           => false
  "the", "Theo"                          => true
  "the", "Kite"                          => false
  "keys", "Keystone"                     => true
  "jose", "JOSÉ"                         => true
  "JOSE\u{301}", "Jose"                  => true
  "luk soren", "Łukasz Søren"            => true
  "ива", "Иванов"                        => true
  "1", "Site 14"                         => true
  "4", "Site 14"                         => false
  "lee, ann", "Ann Smith-Lee"            => true
  "o’sh", "O'Shea"                       => true
  "shea", "O'Shea"                       => true
  "mia's", "Mia’s hat"                   => true
  "s", "Mia’s hat"                       => false
  "salt & pep", "Salt & pepper"          => true
  ".*", "Stuffed rabbit"                 => false
}

const entry = "Ann Lee Stuffed rabbit Pine Flat, Site 14"

test "a whole code matches in any spacing, alone or among other words" {
  gaps = each(0..32)
  space = each(" ", "\u{a0} ", "\u{200b}")
  spaced =
    List.filled_by(6, at => "{"004207"[at..at + 1]}{space.repeat((gaps >> at) & 1)}").join("")
  for typed in [spaced, "lee {spaced}", " {spaced} rab", "1 {spaced} 14", "{spaced}, {spaced}"] {
    expect is_match(typed, entry)
  }

  for typed in ["kite {spaced}", "{spaced} 7", "0 {spaced}", "{spaced}0", "lee{spaced}"] {
    expect not is_match(typed, entry)
  }
}

test "nothing less than the whole code matches" {
  for start in 0..6 {
    for end in start + 1..=6 {
      part = "004207"[start..end]
      expect is_match(part, entry) == (part.size == 6)
      expect is_match("lee {part}", entry) == (part.size == 6)
    }
  }

  for typed in ["207 004", "004 lee 207", "004208", "004207 004208"] {
    expect not is_match(typed, entry)
  }
}

// ## A plain model

// What's typed or shown, and the same without case or accents. Pieces of the code can also be
// words.
table Piece | text: Str | plain: Str {
  jo        | "Jo"      | "jo"
  jose      | "JOSÉ"    | "jose"
  ose       | "öse"     | "ose"
  zero      | "0"       | "0"
  start     | "004"     | "004"
  middle    | "420"     | "420"
  end       | "207"     | "207"
  seven     | "7"       | "7"
  the_code  | "004207"  | "004207"
  long_code | "0042070" | "0042070"
}

type Pieces = List<Piece> where it.size <= 6

fn is_in_a_code(typed: [Piece], at: Int) -> Bool {
  for start in 0..=at {
    for end in at + 1..=typed.size {
      if typed[start..end].map(it => it.plain).join("") == "004207" { return true }
    }
  }

  false
}

test "a search follows a plain model" (first: Piece, rest: Pieces, shown: Pieces) {
  typed = [first] + rest
  var is_expected = true
  for at, piece in typed {
    begins_a_word = shown.any(it => it.plain.starts_with(piece.plain))
    if not begins_a_word and not is_in_a_code(typed, at) { is_expected = false }
  }

  expect is_match(typed.map(it => it.text).join(" "), shown.map(it => it.text).join("-"))
    == is_expected
}

test "any text with a word in it finds itself" (text: Text) {
  expect is_match(text, "Ann {text} Pine Flat") == not words.plain_words(text).is_empty()
}
