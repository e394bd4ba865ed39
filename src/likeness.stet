// When two words mean the same, or nearly. They're expected in lower case.
import ../share/words

pub fn is_spelled_alike(first: Str, second: Str) -> Bool {
  first == second or (first, second) is ("gray", "grey") | ("grey", "gray")
}

// Both words are as they were written, since the s of Thomas is a letter like any other.
pub fn is_slip(noted: Str, typed: Str) -> Bool {
  if is_forgiven(noted, typed) { return true }
  (stem, typed_stem) = (words.singular(noted), words.singular(typed))
  (stem != noted or typed_stem != typed) and is_forgiven(stem, typed_stem)
}

// A long word may have one letter wrong, added or left out. Short ones and numbers have to be
// exact, since Mia isn't Mya.
fn is_forgiven(noted: Str, typed: Str) -> Bool {
  if noted.char_count() < 6 or noted.bytes.any(byte => byte.is_digit()) { return false }
  is_one_slip_apart(noted.chars.list(), typed.chars.list())
}

fn is_one_slip_apart(first: [Char], second: [Char]) -> Bool {
  claim if result {
    first == second
      or any at in 0..first.size { first.without(at) == second }
      or any at in 0..second.size { first == second.without(at) }
      or any at in 0..min(first.size, second.size) { first.without(at) == second.without(at) }
  }

  for at in 0..min(first.size, second.size) {
    if first[at] == second[at] { continue }
    return first[at + 1..] == second[at + 1..]
      or first[at..] == second[at + 1..]
      or first[at + 1..] == second[at..]
  }

  (first.size - second.size).abs() <= 1
}

pub fn is_color(word: Str) -> Bool { basic_color(word) is not none }

pub fn share_a_color(first: [Text], second: [Text]) -> Bool {
  first.any(word => is_color(word) and second.any(other => basic_color(other) == basic_color(word)))
}

type Color = red | pink | orange | yellow | green | blue | purple | brown | black | gray | white

table basic_color(word: Str) -> Color? {
  "red" or "maroon" or "burgundy" or "crimson" => :red
  "pink" or "magenta" or "fuchsia"             => :pink
  "orange" or "coral" or "peach"               => :orange
  "yellow" or "gold" or "mustard"              => :yellow
  "green" or "olive" or "lime" or "mint" or "sage" => :green
  "blue" or "navy" or "teal" or "turquoise" or "aqua" => :blue
  "purple" or "violet" or "lavender" or "lilac" => :purple
  "brown" or "tan" or "beige" or "khaki"       => :brown
  "black"                                      => :black
  "gray" or "grey" or "silver" or "charcoal"   => :gray
  "white" or "cream" or "ivory"                => :white
  else                                         => none
}
