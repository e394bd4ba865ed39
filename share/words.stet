// Boils down what people type, so that two ways of saying a thing can be compared.
import text_search
import unicode

const filler: List<Text> = [
  "a", "an", "and", "are", "at", "by", "for", "has", "her", "his", "i", "in", "is", "it", "its",
  "maybe", "my", "of", "on", "or", "our", "the", "think", "to", "was", "with",
]

// Returns each word that carries meaning once, in the singular and without case or accents.
pub fn key_words(text: Str) -> List<Text> {
  var found = List<Text>()
  for word in letters_and_digits(text).split(' ') {
    if word.is_empty() or is_filler(word) { continue }
    stem = singular(word)
    if not found.has(stem) { found.push(stem) }
  }

  found
}

pub fn is_filler(word: Str) -> Bool { filler.has(word) }

fn letters_and_digits(text: Str) -> Text {
  var kept = ""
  for char in text_search.fold(text).replace("’", "'").replace("'s", "").chars {
    kept.push_char(if unicode.is_letter(char) or char.is_digit() { char } else { ' ' })
  }

  kept
}

pub fn singular(word: Str) -> Text {
  if word.size <= 3 or word.ends_with("ss") { return word }
  word.strip_suffix("s") else word
}

expect key_words("Zoë’s STICKERS, on the lid!") == ["zoe", "sticker", "lid"]
expect key_words("blue/green, blue") == ["blue", "green"]
expect key_words("size S, brass") == ["size", "s", "brass"]
expect key_words(" … ") == []
