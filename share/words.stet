// Boils down what people type, so that two ways of saying a thing can be compared.
import text_search
import unicode

// These carry no meaning of their own.
const little_words: List<Text> = [
  "a", "an", "and", "are", "at", "by", "for", "has", "her", "his", "i", "in", "is", "it", "its",
  "maybe", "my", "of", "on", "or", "our", "the", "think", "to", "was", "with",
]

// Returns each word but the little ones once, in the singular and without case or accents.
pub fn key_words(text: Str) -> List<Text> { stems(plain_words(text)) }

// Returns every word in order, without case or accents.
pub fn plain_words(text: Str) -> List<Text> {
  chars = plain_chars(text)
  spans(chars).map(span => text_of(chars[span.start..span.end]))
}

pub fn stems(said: [Text]) -> List<Text> {
  claim every word in said { is_little(word) or result.has(singular(word)) }
  claim every stem in result {
    any word in said { not is_little(word) and stem == singular(word) }
  }

  var found = List<Text>()
  for word in said {
    if is_little(word) { continue }
    stem = singular(word)
    if not found.has(stem) { found.push(stem) }
  }

  found
}

pub fn is_little(word: Str) -> Bool { little_words.has(word) }

pub fn plain_chars(text: Str) -> List<Char> {
  text_search.fold(text).replace("’", "'").chars.list()
}

// Picks them as they were typed, since a minus sign is a hyphen once it's made plain.
pub fn plain_chars_where(text: Str, is_wanted: fn(Char) -> Bool) -> List<Text> {
  text.chars.list().filter(char => is_wanted(char)).map(char => text_search.fold("{char}"))
}

// This also drops the kinds of space that pasting brings along, such as a no-break one.
pub fn without_spaces(text: Str) -> Text {
  text_of(text.chars.list().filter(char => not "{char}".is_blank()))
}

pub fn text_of(chars: [Char]) -> Text {
  var text = ""
  for char in chars { text.push_char(char) }
  text
}

pub data Span { start: Size, end: Size }

// A word is a whole run of letters and digits, other than the s of a possessive.
pub spec fn is_word(chars: [Char], span: Span) -> Bool {
  span.start < span.end <= chars.size
    and not is_in_word(chars, span.start - 1)
    and not is_in_word(chars, span.end)
    and not is_possessive_s(chars, span.start)
    and every at in span.start..span.end { is_in_word(chars, at) }
}

// Returns where each word is.
pub fn spans(chars: [Char]) -> List<Span> {
  claim every span in result { is_word(chars, span) }
  claim every span: Span {
    if is_word(chars, span) { result.has(span) }
  }

  var found = List<Span>(), start = 0
  for end in 0..chars.size + 1 {
    invariant 0 <= start <= end and not is_in_word(chars, start - 1)
    invariant every at in start..end { is_in_word(chars, at) }

    // Each word that has ended so far has been found.
    invariant every span: Span {
      if is_word(chars, span) and span.end < end { found.has(span) }
    }

    if is_in_word(chars, end) { continue }
    if start < end and not is_possessive_s(chars, start) { found.push(Span { start, end }) }
    start = end + 1
  }

  found
}

pub fn is_in_word(chars: [Char], at: Int) -> Bool {
  chars.get(at) is some(char) and is_word_char(char)
}

// Hindi and Thai write their vowels as marks. The invisible mark after an emoji doesn't count.
pub fn is_word_char(char: Char) -> Bool {
  unicode.is_letter(char)
    or char.is_digit()
    or (unicode.mark_category(char) is not none and not unicode.is_default_ignorable(char))
}

pub fn is_numeral(char: Char) -> Bool { char.is_digit() or unicode.category(char) is :other_number }

pub fn has_a_number(text: Str) -> Bool { plain_chars(text).any(is_numeral) }

// Unicode lists ^ with the accents, and # % & * @ as punctuation.
pub fn is_symbol(char: Char) -> Bool {
  char == '^' or unicode.category(char) is :other_symbol | :currency_symbol | :math_symbol
}

// As in "Mia's" and "J.J.'s", but not in "O'Shea" or "size 'S'".
pub fn is_possessive_s(chars: [Char], at: Int) -> Bool {
  chars.get(at) == 's'
    and chars.get(at - 1) == '\''
    and not is_in_word(chars, at + 1)
    and is_in_word(chars, if chars.get(at - 2) == '.' { at - 3 } else { at - 2 })
}

pub fn singular(word: Str) -> Str {
  claim result == word or (word.size > 3 and result + "s" == word)

  if word.size <= 3 or word.ends_with("ss") { return word }
  word.strip_suffix("s") else word
}

expect key_words("Zoë’s STICKERS, on the lid!") == ["zoe", "sticker", "lid"]
expect key_words("blue/green, blue") == ["blue", "green"]
expect key_words("size S, brass") == ["size", "s", "brass"]
expect key_words(" … ") == []
expect key_words("'Sam' O'Shea's size 'S'") == ["sam", "o", "shea", "size", "s"]
