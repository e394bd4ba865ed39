// How an answer can have every word of a detail, and still say something else.
import unicode
import ../share/words
import ./spacing { Word }

// What's in the public description doesn't count here either.
pub fn says_otherwise(noted: Str, answer: Str, description: Str) -> Bool {
  (noted_words, answer_words) = (spacing.split(noted), spacing.split(answer))
  public = spacing.split(description)
  numbers_count = words.has_a_number(noted)
  guesses = answer_words.filter(word => numbers_count or not word.is_in_number)
  (numbers_count and adds_a_number(answer, noted, description))
    or adds_a_number(noted, answer, description)
    or changes_a_symbol(noted, answer, description)
    or (has_an_initial(noted) and adds_an_initial(guesses, noted_words, public))
    or adds_a_denial(answer_words, noted_words, public)
    or adds_a_denial(noted_words, answer_words, public)
}

// Only the order of a number's parts matters, since 555.0123 is also written 555-0123.
fn adds_a_number(text: Str, other: Str, description: Str) -> Bool {
  (known, public) = (numbers(other).flatten(), numbers(description).flatten())
  numbers(text).any(number => not has_run(known, number) and not has_run(public, number))
}

fn has_run(parts: [Text], run: [Text]) -> Bool {
  for at in 0..parts.size {
    if parts[at..].starts_with(run) { return true }
  }

  false
}

// Gives each number as its parts, of which 1.5, 3/4 and 5½ have two.
fn numbers(text: Str) -> List<List<Text>> {
  words.plain_chars(text)
    .split_where(char => not (words.is_numeral(char) or char is '.' | ',' | '/'))
    .map(run => number_parts(run))
    .filter(parts => not parts.is_empty())
}

fn number_parts(number: [Char]) -> List<Text> {
  number
    .chunks_by(char => char.is_digit())
    .map(part => words.text_of(part.filter(words.is_numeral)))
    .filter(part => not part.is_empty())
}

// A symbol may be left out, since it's hard to type, but not swapped for another.
fn changes_a_symbol(noted: Str, answer: Str, description: Str) -> Bool {
  known = symbols(noted) + symbols(description)
  not symbols(noted).is_empty() and symbols(answer).any(symbol => not known.has(symbol))
}

fn symbols(text: Str) -> List<Text> { words.plain_chars_where(text, words.is_symbol) }

// A is an initial in "A on the tag" and "Big A scratched on it", but not in "A moose in a hat".
fn has_an_initial(text: Str) -> Bool {
  said = spacing.split(text)
  text.contains(" A ") or said.any(word => {
    is_article = word.text == "a"
      and said.get(word.at + 1) is some(next)
      and next.may_join_previous()
      and not next.is_little()
    is_one_letter(word) and not is_article
  })
}

// Having each noted word isn't enough, since an initial may be a little word, or come twice.
fn adds_an_initial(answer: [Word], noted: [Word], description: [Word]) -> Bool {
  if spacing.is_respaced(noted, answer) { return false }
  known = (spacing.overlaps(answer, noted) + spacing.overlaps(answer, description)).flat_map(
    it => it.first
  )
  answer.any(word => is_one_letter(word) and not word.is_little() and not known.has(word))
}

fn is_one_letter(word: Word) -> Bool {
  word.text.chars.list() is [letter] and unicode.is_lower(letter)
}

// The other side may have run it into another word, as in "noname".
fn adds_a_denial(said: [Word], other: [Word], description: [Word]) -> Bool {
  if not denials(other, description).is_empty() { return false }
  known = spacing.overlaps(said, other).flat_map(it => it.first)
  denials(said, description).any(word => not known.has(word))
}

// If the description says "no lid", then that's public, but "no stickers" isn't.
fn denials(said: [Word], description: [Word]) -> List<Word> {
  public = description.filter(word => not word.is_little()).map(word => word.text)
  said.filter(word => {
    denied = said[word.at + 1..].first_where(next => not next.is_little())
    is_public = denied is some(next) and has_run(public, [word.text, next.text])
    is_denial(word, said) and not is_public
  })
}

const denial_words: List<Text> = [
  "no", "not", "none", "never", "without", "cannot", "isnt", "arent", "wasnt", "doesnt", "dont",
  "didnt", "hasnt", "cant", "wont",
]

// An apostrophe parts "isn't" into two words.
fn is_denial(word: Word, said: [Word]) -> Bool {
  follows_n = said.get(word.at - 1)?.text.ends_with("n") == true
  denial_words.has(word.text) or (word.text == "t" and follows_n and word.parting is not :spacer)
}
