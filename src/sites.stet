// Whether a find's spot is the site where a family stayed. A site is read from what someone typed,
// such as "B14" or "Loop B, site 14". NOTES.md has the rule, and README.md its limits.
import text_search
import unicode
import ../share/words
import ./spacing { Word }

// Where a family stayed. One that has no site's number, such as "Cedar cabin", goes by its words.
pub type Pitch = numbered(Site) | named(List<Text>)

pub fn Pitch.of(text: Str) -> Pitch {
  if site_in(text) is some(site) { :numbered(site) } else { :named(name_words(text)) }
}

// Where something was found.
pub type Spot { site: Site?, name: List<Text> }

// This runs for every pair of a report and a find, so it only reads what `pitches` will ask for.
pub fn Spot.of(text: Str, pitches: [Pitch]) -> Spot {
  Spot {
    site: if pitches.any(it => it is :numbered(_)) { site_in(text) } else { none },
    name: if pitches.any(it => it is :named(_)) { name_words(text) } else { [] },
  }
}

// `theirs` has to be one of the pitches that the spot was read for.
pub fn Spot.is_at(self, theirs: Pitch) -> Bool {
  match theirs {
    :numbered(site) => @site is some(found) and site.is_same_as(found)
    :named(said) => not said.is_empty() and said.all(word => @name.has(word))
  }
}

// ## Sites that have a name

// Hyphens are dropped so that "Yurt A-2" is the same as "Yurt A2".
fn name_words(text: Str) -> List<Text> {
  said = spacing.split(text.replace("-", ""))
  said
    .filter(word => not word.is_little() or names_a_loop(word, said.get(word.at + 1)))
    .map(word => Text(words.singular(word.text)))
    .filter(word => not always_means_site(word))
}

// A is a little word in "under a table", but not in "Cabin A 2" or "loop A".
fn names_a_loop(word: Word, next: read Word?) -> Bool {
  if word.text.size > 1 { return false }
  after = next else return true
  after.parting is not :spacer or always_means_site(after.text) or after.text.to_int() is not none
}

fn always_means_site(word: Str) -> Bool { word is "site" | "campsite" }

// ## Sites that have a number

// Neither part has capitals or leading zeros.
pub data Site { number: Text, loop_name: Text? }

fn Site.is_same_as(self, other: Site) -> Bool {
  @number == other.number
    and (@loop_name is none or other.loop_name is none or @loop_name == other.loop_name)
}

// Returns whether `text` is this site's number and nothing else, as "12" and "#12" are for B12.
pub fn Site.is_numbered(self, text: Str) -> Bool {
  bare = unicode.trim_where(text, char => char is '#' | '.' or "{char}".is_blank())
  without_leading_zeros(text_search.fold(bare)) == @number
}

pub fn site_in(text: Str) -> Site? {
  said = tokens(text)

  // The words come first, since "Table #3 at site 14" is at site 14.
  after_marker(said, means_site_before_number)
    else after_marker(said, is_number_prefix)
    else site_at(said, none)
}

// "Space" only means a site when a number follows. In a name such as "Open space", it's a word like
// any other.
fn means_site_before_number(word: Str) -> Bool { always_means_site(word) or word == "space" }

fn is_number_prefix(text: Str) -> Bool { text is "no." | "#" }

fn after_marker(said: [Token], is_marker: fn(Str) -> Bool) -> Site? {
  for at, token in said {
    if not is_marker(token.text) { continue }

    // The 14 in "By the site, 14 m from the dock" has nothing to do with the marker.
    rest = said[at + 1..]
    number_at = loop_at_start(rest)?.token_count() else 0
    if rest.size <= number_at or rest[..number_at + 1].any(it => it.follows_pause) { continue }
    if site_at(rest, loop_at_end(said[..at])) is some(site) { return site }
  }

  none
}

// Reads the site that `said` begins with. `earlier` is the loop that came before its marker.
fn site_at(said: [Token], earlier: Loop?) -> Site? {
  before = loop_at_start(said)
  number_at = before?.token_count() else 0
  number = try said.get(number_at)
  if not number.is_number() { return none }

  // A letter may be something else, so it gives way to a loop that's called one.
  rest = said[number_at + 1..]
  after = if starts_a_remark(rest) { none } else { loop_at_start(rest) }
  loops = [before, earlier, after].filter_map(it => copy it)
  chosen = loops.first_where(it => it.says_loop) else loops.first()
  Site { number: number.text, loop_name: chosen?.name }
}

// As in "14, a few steps from the table" and "14, I think".
fn starts_a_remark(said: [Token]) -> Bool {
  said is [first, second, ..]
    and first.follows_pause
    and words.is_little(first.text)
    and not second.follows_pause
    and second.text != "loop"
}

// It's either written with the word "loop", or as a letter alone.
data Loop { name: Text, says_loop: Bool }

fn Loop.token_count(self) -> Size {
  if @says_loop { 2 } else { 1 }
}

fn loop_at_start(said: [Token]) -> Loop? {
  if said is [first, second, ..] and not second.follows_pause {
    if first.text == "loop" and (second.is_letter() or second.is_number()) {
      return Loop { name: second.text, says_loop: true }
    }

    if first.is_letter() and second.text == "loop" {
      return Loop { name: first.text, says_loop: true }
    }
  }

  if said is [letter, ..] and letter.is_letter() {
    Loop { name: letter.text, says_loop: false }
  } else {
    none
  }
}

fn loop_at_end(said: [Token]) -> Loop? {
  for size in reverse 1..=min(2, said.size) {
    if loop_at_start(said[said.size - size..]) is some(found) and found.token_count() == size {
      return found
    }
  }

  none
}

// ## Splitting the text

// A word, a number or a "#". A pause is a mark such as a comma, but not a hyphen or a colon.
data Token { text: Text, follows_pause: Bool }

fn Token.is_number(self) -> Bool { @text[0].is_digit() }
fn Token.is_letter(self) -> Bool { @text.chars.list() is [letter] and unicode.is_lower(letter) }

fn tokens(text: Str) -> List<Token> {
  chars = words.plain_chars(text)
  var found = List<Token>(), start = 0, follows_pause = false
  while start < chars.size {
    (first, end) = (chars[start], end_of_run(chars, start))
    if first is ',' | '.' | ';' | '/' | ')' | '!' | '?' {
      follows_pause = true
    } else if (first == '#' or words.is_word_char(first))
        and not words.is_possessive_s(chars, start) {
      for part in split_keywords(words.text_of(chars[start..end])) {
        // "#" and "no." add nothing to "site" or "loop", and "Loop #2" is no site.
        is_spare = is_number_prefix(part)
          and not follows_pause
          and found.last() is some(last)
          and keywords.has(last.text)
        if not is_spare { found.push(Token { text: part, follows_pause }) }
        follows_pause = false
      }
    }

    start = end
  }

  found
}

// Letters are parted from digits. A number is kept whole, as 1.5 and 5½ are, and so is "no.".
fn end_of_run(chars: [Char], start: Size) -> Size {
  var end = start + 1
  if chars[start].is_digit() {
    while chars.get(end) is some(char)
        and (words.is_numeral(char) or (char == '.' and chars.get(end + 1)?.is_digit() == true)) {
      end += 1
    }
  } else if words.is_word_char(chars[start]) {
    while words.is_in_word(chars, end) and not chars[end].is_digit() { end += 1 }
    if chars[start..min(end + 1, chars.size)].ends_with(['n', 'o', '.']) { end += 1 }
  }

  end
}

const keywords: List<Text> = ["loop", "site", "campsite", "space", "no."]

// Parts keywords that were run together, each with any letter after it, as in "LoopBsite14". Any
// other word is left whole, and so is a plural, since "Sites 14 and 15" aren't in loop S.
fn split_keywords(run: Str) -> List<Text> {
  if run[0].is_digit() { return [without_leading_zeros(run)] }

  var parts = List<Text>(), rest = run
  while keywords.first_where(it => rest.starts_with(it)) is some(keyword) {
    parts.push(keyword)
    rest = rest[keyword.size..]
    if rest.is_empty() { return parts }
    if run.ends_with("s") or rest[0] is not 'a'..='z' { break }
    if keywords.any(it => rest.starts_with(it)) { continue }
    parts.push(rest[..1])
    rest = rest[1..]
    if rest.is_empty() { return parts }
  }

  [run]
}

fn without_leading_zeros(number: Str) -> Str {
  var rest = number
  while rest.size > 1 and rest[0] == '0' and rest[1].is_digit() { rest = rest[1..] }
  rest
}
