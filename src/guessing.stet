// All that counts as guessing. Someone who lists every color, size or brand is sure to include the
// right one.
import ../share/words
import ./likeness
import ./spacing { Word, stems_of }
import ./tally { Tally }

// Returns whether an answer has each word of the detail that counts, with no guesses beside them.
pub fn is_known_outright(
  noted: Str,
  noted_words: [Word],
  answer_words: [Word],
  found: Tally,
) -> Bool {
  claim if result { tally.has_each(found.wanted, found.given) }

  if has_or(answer_words) and not has_or(noted_words) { return false }
  if found.is_whole and not adds_guesses(found) { return true }
  if words.has_a_number(noted) { return false }

  // The owner may know a model or a size that the ranger didn't note. Such a word costs nothing
  // only if it earns nothing, or "Columbia1 Patagonia1 Marmot1" would agree with any of them as a
  // slip.
  rest = tally.count(found.wanted, found.given.filter(word => not word.is_in_number))
  rest.is_whole and not adds_guesses(rest)
}

fn has_or(said: [Word]) -> Bool { said.any(word => word.text == "or") }

// It adds a color, a number, or more words than it has right. A slip isn't an added word, unless
// it's part of a number.
fn adds_guesses(found: Tally) -> Bool {
  added = stems_of(found.spare.filter(other => {
    other.is_in_number or not found.wanted.any(word => likeness.is_slip(word.text, other.text))
  }))

  added.size > found.right_count
    or added.any(word => likeness.is_color(word) or word.to_int() is not none)
}
