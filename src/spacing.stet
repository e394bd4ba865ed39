// Finds the same words in two texts, where one may run together what the other keeps apart.
import ../share/words

// What comes between a word and the one before. A spacer is made of spaces, dots and hyphens.
pub type Parting = spacer | apostrophe | other

// `text` has no case, accents or "'s". `at` tells it from the same word elsewhere in the text.
pub data Word {
  at: Int,
  text: Text,
  parting: Parting,
  is_possessive: Bool = false,
  is_in_number: Bool = false,  // It's a number or is joined to one, as in 13, 40oz and the L of ½L.
}

pub fn Word.may_join_previous(self) -> Bool { @parting is not :other }

pub fn Word.is_little(self) -> Bool { words.is_little(@text) }

// Returns whether this word is some of `parts` run together, in any order. Little ones aren't used.
pub fn Word.is_made_of(self, parts: [Word]) -> Bool {
  claim if result { is_covered(@text, words.singular(@text).size, parts) }

  var ends = Set.of([0])
  for at in 0..@text.size {
    invariant every end in ends { is_covered(@text, end, parts) }

    if not ends.has(at) { continue }
    if at > 0 and @text[at - 1].is_digit() and @text[at].is_digit() { continue }
    for part in parts {
      if @text.bytes[at..].starts_with(part.text) and not part.is_little() {
        prove every i in at..at + part.text.size { is_within(@text, i, at, part) }
        ends.add(at + part.text.size)
      }
    }
  }

  ends.has(@text.size) or ends.has(words.singular(@text).size)
}

// Each letter before `end` is in a place where `text` spells out one of `parts`.
spec fn is_covered(text: [u8], end: Int, parts: [Word]) -> Bool {
  every at in 0..end {
    any part in parts {
      any start in 0..text.size { is_within(text, at, start, part) }
    }
  }
}

spec fn is_within(text: [u8], at: Int, start: Int, part: Word) -> Bool {
  not part.is_little()
    and start <= at < start + part.text.size
    and appears_at(text, part.text, start)
}

pub fn split(text: Str) -> List<Word> {
  // No word is lost, and none is made up.
  spec plain = words.plain_chars(text)
  claim every span: words.Span {
    if words.is_word(plain, span) {
      any word in result { word.text == words.text_of(plain[span.start..span.end]) }
    }
  }

  claim every word in result {
    any span: words.Span {
      words.is_word(plain, span) and word.text == words.text_of(plain[span.start..span.end])
    }
  }

  chars = words.plain_chars(text)
  spans = words.spans(chars)
  List.filled_by(spans.size, at => {
    words.Span { start, end } = spans[at]
    Word {
      at,
      text: words.text_of(chars[start..end]),
      parting: if at > 0 { parting_of(chars, spans[at - 1].end, start) } else { :other },
      is_possessive: words.is_possessive_s(chars, end + if chars.get(end) == '.' { 2 } else { 1 }),
      is_in_number: chars[max(start - 1, 0)..min(end + 1, chars.size)].any(words.is_numeral),
    }
  })
}

// Returns the singular of each word once, and leaves the little ones out.
pub fn stems_of(said: [Word]) -> List<Text> {
  claim every word in said { word.is_little() or result.has(words.singular(word.text)) }
  claim every stem in result {
    any word in said { not word.is_little() and stem == words.singular(word.text) }
  }

  words.stems(said.map(word => word.text))
}

fn parting_of(chars: [Char], previous_end: Int, start: Int) -> Parting {
  if chars[previous_end - 1].is_digit() and chars[start].is_digit() { return :other }
  if chars[previous_end..start] is ['\''] { return :apostrophe }

  // Any other apostrophe belongs to its word, as in Lands' End, and so does the s of Land's End.
  marks = chars[previous_end..start].filter(char => char is not '\'' | 's')
  is_spacer = not marks.is_empty()
    and marks.all(mark => mark is '.' | '-' | '\u{2010}' | '\u{2011}' or "{mark}".is_blank())
  if is_spacer { :spacer } else { :other }
}

// Neighboring words of one text, and those of another that spell the same.
pub data Overlap { first: List<Word>, second: List<Word> }

// `word` and some of its neighbors in `said` spell the same as some neighbors in `other`.
pub spec fn is_spelled_in(word: Word, said: [Word], other: [Word]) -> Bool {
  any overlap: Overlap {
    overlap.first.has(word) and is_overlap_of(overlap, said, other)
  }
}

pub spec fn is_overlap_of(overlap: Overlap, first: [Word], second: [Word]) -> Bool {
  is_run_of(overlap.first, first)
    and is_run_of(overlap.second, second)
    and spell_alike(overlap.first, overlap.second)
}

spec fn is_run_of(run: [Word], said: [Word]) -> Bool {
  any at in 0..said.size { run.is_prefix_of(said[at..]) }
}

// They have the same letters, but for a plural.
spec fn spell_alike(first: [Word], second: [Word]) -> Bool {
  (left, right) = (letters_of(first, "s"), letters_of(second, "s"))
  left == right or left == right + "s" or left + "s" == right
}

// `possessive` stands for each "'s" inside the run.
pub spec fn letters_of(run: [Word], possessive: Str) -> [u8] {
  last = run.last() else return []
  rest = run[..run.size - 1]
  between = if rest.last()?.is_possessive == true { unspaced(possessive) } else { [] }
  letters_of(rest, possessive) + between + unspaced(last.text)
}

spec fn unspaced(text: [u8]) -> [u8] { text.filter(byte => byte != ' ') }

pub fn overlaps(first: [Word], second: [Word]) -> List<Overlap> {
  claim every overlap in result { is_overlap_of(overlap, first, second) }

  var found = List<Overlap>()
  for i in 0..first.size {
    for j in 0..second.size {
      overlap = overlap_at_start(first[i..], second[j..]) else continue

      // Little words spell others by chance, and "in a" says nothing about Ina.
      if overlap.first.all(it => it.is_little()) or overlap.second.all(it => it.is_little()) {
        continue
      }

      found.push(overlap)
    }
  }

  found
}

// Adds a word to whichever side is behind, until the two are level or stop spelling the same.
fn overlap_at_start(first: [Word], second: [Word]) -> Overlap? {
  claim if result is some(it) {
    it.first.is_prefix_of(first)
      and it.second.is_prefix_of(second)
      and spell_alike(it.first, it.second)
  }

  if first[0].text[0] != second[0].text[0] { return none }

  var found: Overlap? = none
  var i = 1, j = 1
  loop {
    (left, right) = (run_together(first[..i], "s"), run_together(second[..j], "s"))
    if left == right
        or is_plural(left, first[i - 1], right)
        or is_plural(right, second[j - 1], left) {
      found = Overlap { first: first[..i], second: second[..j] }
    }

    if is_behind(left, right) and first.get(i)?.may_join_previous() == true {
      i += 1
    } else if is_behind(right, left) and second.get(j)?.may_join_previous() == true {
      j += 1
    } else {
      return found
    }
  }
}

fn is_behind(letters: Str, other: Str) -> Bool {
  letters.size < other.size and other.starts_with(letters)
}

// This goes by the last word alone, so that "size S" isn't the plural of "size".
fn is_plural(letters: Str, last: Word, one: Str) -> Bool {
  letters.strip_suffix("s") == one and words.singular(last.text) != last.text
}

// Anyone could have copied the words of the public description, and spaced them another way.
pub fn public_words(said: [Word], description: [Word]) -> Set<Word> {
  claim every word in result { is_public(word, said, description) }

  Set.of(
    overlaps(said, description).flat_map(it => it.first)
      + said.filter(word => word.is_made_of(description))
  )
}

pub spec fn is_public(word: Word, said: [Word], description: [Word]) -> Bool {
  is_spelled_in(word, said, description) or word.is_made_of(description)
}

// Returns whether two texts are the same from end to end, but for being parted in other places.
pub fn is_respaced(first: [Word], second: [Word]) -> Bool {
  claim if result { letters_of(first, "") == letters_of(second, "") }

  first.map(it => it.text) != second.map(it => it.text)
    and run_together(first, "") == run_together(second, "")
}

// Returns whether some neighbors in `said` are the whole of `other`, parted in other places.
pub fn has_respaced(said: [Word], other: [Word]) -> Bool {
  letters = run_together(other, "")
  for start in 0..said.size {
    for end in start + 1..=said.size {
      if not letters.starts_with(run_together(said[start..end], "")) { break }
      if is_respaced(said[start..end], other) { return true }
    }
  }

  false
}

// A space is left between two words that may not be joined. `possessive` is put in place of an
// "'s" inside the run, as "s" is in Landsend.
fn run_together(run: [Word], possessive: Str) -> Text {
  claim unspaced(result) == letters_of(run, possessive)

  var letters = ""
  for i, word in run {
    if i > 0 and run[i - 1].is_possessive { letters.add(possessive) }
    if i > 0 and not word.may_join_previous() { letters.add(" ") }
    letters.add(word.text)
  }

  letters
}
