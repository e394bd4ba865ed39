// Finds the same words in two texts, where one may run together what the other keeps apart.
import ../share/words

// `text` has no case, accents or "'s". `at` tells it from the same word elsewhere in the text.
pub data Word { at: Int, text: Text, may_join_previous: Bool, is_possessive: Bool = false }

pub fn Word.is_little(self) -> Bool { words.is_filler(@text) }

// Returns whether this word is some of `parts` run together, in any order. Little ones aren't used.
pub fn Word.is_made_of(self, parts: [Word]) -> Bool {
  var ends = Set.of([0])
  for at in 0..@text.size {
    if not ends.has(at) { continue }
    if at > 0 and @text[at - 1].is_digit() and @text[at].is_digit() { continue }
    for part in parts {
      if @text.bytes[at..].starts_with(part.text) and not part.is_little() {
        ends.add(at + part.text.size)
      }
    }
  }

  ends.has(@text.size) or ends.has(words.singular(@text).size)
}

pub fn split(text: Str) -> List<Word> {
  chars = words.plain_chars(text)
  spans = words.spans(chars)
  List.filled_by(spans.size, at => {
    words.Span { start, end } = spans[at]
    Word {
      at,
      text: words.text_of(chars[start..end]),
      may_join_previous: at > 0 and may_join(chars, spans[at - 1].end, start),
      is_possessive: words.is_possessive_s(chars, end + if chars.get(end) == '.' { 2 } else { 1 }),
    }
  })
}

fn may_join(chars: [Char], previous_end: Int, start: Int) -> Bool {
  if chars[previous_end - 1].is_digit() and chars[start].is_digit() { return false }

  // An apostrophe belongs to its word, as in Lands' End, and so does the s of Land's End.
  marks = chars[previous_end..start].filter(char => char is not '\'' | 's')
  not marks.is_empty()
    and marks.all(mark => mark is '.' | '-' | '\u{2010}' | '\u{2011}' or "{mark}".is_blank())
}

// Neighboring words of one text, and those of another that spell the same.
pub data Overlap { first: List<Word>, second: List<Word> }

pub fn overlaps(first: [Word], second: [Word]) -> List<Overlap> {
  var found = List<Overlap>()
  for i in 0..first.size {
    for j in 0..second.size {
      overlap = overlap_at_start(first[i..], second[j..]) else continue

      // Little words spell others by chance, and "in a" says nothing about Ina.
      if overlap.first.all(it => it.is_little()) or overlap.second.all(it => it.is_little()) {
        continue
      }

      found.push(overlap)
    }
  }

  found
}

// Adds a word to whichever side is behind, until the two are level or stop spelling the same.
fn overlap_at_start(first: [Word], second: [Word]) -> Overlap? {
  if first[0].text[0] != second[0].text[0] { return none }

  var found: Overlap? = none
  var i = 1, j = 1
  loop {
    (left, right) = (run_together(first[..i], "s"), run_together(second[..j], "s"))
    if left == right
        or is_plural(left, first[i - 1], right)
        or is_plural(right, second[j - 1], left) {
      found = Overlap { first: first[..i], second: second[..j] }
    }

    if is_behind(left, right) and first.get(i)?.may_join_previous == true {
      i += 1
    } else if is_behind(right, left) and second.get(j)?.may_join_previous == true {
      j += 1
    } else {
      return found
    }
  }
}

fn is_behind(letters: Str, other: Str) -> Bool {
  letters.size < other.size and other.starts_with(letters)
}

// This goes by the last word alone, so that "size S" isn't the plural of "size".
fn is_plural(letters: Str, last: Word, one: Str) -> Bool {
  letters.strip_suffix("s") == one and words.singular(last.text) != last.text
}

// Returns whether two texts are the same from end to end, but for being parted in other places.
pub fn is_respaced(first: [Word], second: [Word]) -> Bool {
  first.map(it => it.text) != second.map(it => it.text)
    and run_together(first, "") == run_together(second, "")
}

// A space is left between two words that may not be joined. `possessive` is put in place of an
// "'s" inside the run, as "s" is in Landsend.
fn run_together(run: [Word], possessive: Str) -> Text {
  var letters = ""
  for i, word in run {
    if i > 0 and run[i - 1].is_possessive { letters.add(possessive) }
    if i > 0 and not word.may_join_previous { letters.add(" ") }
    letters.add(word.text)
  }

  letters
}
