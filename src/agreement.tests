import ./giveaway { given_away }
import ./phrases { Gap, Piece, Pieces, Term, Terms, phrase, spaced }

// ## Verdicts and the percentage

test "another way of saying the same thing agrees" {
  expect compare("Blue", "It's dark blue", "") is :agrees
  expect compare("Gray", "grey", "") is :agrees
  expect compare("Mia on the tag", "the tag says MIA", "") is :agrees
  expect compare("Jellycat", "Jelycat", "") is :agrees
  expect compare("A", "a", "") is :agrees
}

test "a neighboring shade, or part of the detail, is close" {
  expect compare("Navy", "blue", "") is :close
  expect compare("Left ear torn", "right ear torn", "") is :close
  expect compare("Navy", "red", "") is :differs
}

test "only the details that were noted count toward the percentage" {
  withheld = Details { color: "Navy", brand: "Keen", wear: "Torn strap", special: "8" }
  answers = Details { color: "Blue", brand: "keen", marking: "Stars", wear: "Like new" }
  found = between(withheld, answers, "Sandals")
  expect found.lines.map(line => line.verdict)
    == [:close, :agrees, :not_noted, :differs, :unanswered]
  expect found.percent == 37
}

test "the very same answers score 100, and no others score more" (
  withheld: Details,
  answers: Details,
) {
  expect 0 <= between(withheld, answers, "").percent <= 100
  expect between(withheld, withheld, "").percent == if withheld.is_blank() { 0 } else { 100 }
}

// ## Words that are left out

test "an answer that lacks one word is close, however long the detail is" {
  expect compare("Mia written on the inside tag", "Leo written on the inside tag", "Thing")
    is :close
  expect compare("Mia written on the inside tag", "Mia on the inside tag", "Thing") is :close
  expect compare("Left ear is torn at the seam", "Right ear is torn at the seam", "Thing") is :close
  expect compare("Mia written on the inside tag", "The inside tag has MIA written on it", "Thing")
    is :agrees
}

test "whichever word is left out or wrong, the rest are only close" (
  before: Terms,
  secret: Term,
  after: Terms,
) {
  noted = before + [secret] + after
  rest = noted.filter(term => term != secret)
  expected: Verdict = if rest.is_empty() { :differs } else { :close }
  for guess in ["it", "Zoe"] {
    expect compare(phrase(noted), "{guess} {phrase(rest)}", "Thing") == expected
  }

  expect compare(phrase(noted), "{phrase(rest)} {secret.name}", "Thing") is :agrees
}

// ## The public description

test "words that are copied from the public description earn nothing" {
  expect compare("Moose on the bottle", "bottle", "Water bottle") is :differs
}

test "words of the public description earn nothing when they're run together" {
  expect compare("Moose on the water bottle", "waterbottle", "Water bottle") is :differs
  expect compare("Moose on the water bottle", "A moose", "Water bottle") is :agrees
  expect compare("Moose on the bottlecap", each("bottlecaps", "bottle cap"), "Cap of a bottle")
    is :differs
  expect compare("Moose on the bottlecap", "A moose", "Cap of a bottle") is :agrees
  expect compare("Water stain on the water bottle", "stain on the waterbottle", "Waterbottle")
    is :close
}

test "a word that's only partly public still counts" {
  expect compare("Bottle cap", "a bottlecap", "Water bottle") is :agrees
  expect compare("Bottlecap", "a bottle cap", "Water bottle") is :agrees
  expect compare("Size 11", "size", "1 boot") is :close
}

test "the public description earns nothing and needn't be said, however it's spaced" (
  pieces: Pieces,
) {
  (noted, public) = ("Moose, {spaced(pieces, it => it.noted)}", spaced(pieces, it => it.public))
  expect compare(noted, spaced(pieces, it => it.answer), public) is :differs
  expect compare(noted, "A moose", public) is :agrees
}

// ## Spacing

test "words are the same whether they're run together or parted" {
  expect compare("Hydroflask", "I think it's a Hydro Flask", "Thing") is :agrees
  expect compare("The North Face", "Northface", "Thing") is :agrees
  expect compare("REI", "R.E.I.", "Thing") is :agrees
  expect compare("L.L.Bean", "LL Bean", "Thing") is :agrees
}

test "plurals, accents and little words don't get in the way of running words together" {
  expect compare("Hydro Flask", "two Hydroflasks", "Thing") is :agrees
  expect compare("Hydroflask", "Hydro Flasks", "Thing") is :agrees
  expect compare("Fjällräven", "It's a Fjall\u{2011}Raven", "Thing") is :agrees
  expect compare(each("Lands' End", "Land’s End"), "by Landsend", "Thing") is :agrees
  expect compare("Toys R Us", "from Toysrus", "Thing") is :agrees
  expect compare("Thermarest", "It's a Therm-a-Rest", "Thing") is :agrees
  expect compare("No name", "a noname", "Thing") is :agrees
  expect compare("A.T. on the tag", "AT on the tag", "Thing") is :agrees
  expect compare("A.I.", "AI", "Thing") is :agrees
}

test "running words together doesn't supply a word that wasn't said" {
  expect compare("Size S", each("size", "size M"), "Thing") is :close
  expect compare("Mia S on the tag", "Mia's on the tag", "Thing") is :close
  expect compare("Mia Smith", "Myasmith", "Thing") is :differs
  expect compare("Ina written in a heart", "Leo written in a heart", "Thing") is :close
  expect compare("O.N. written on the lid", "Leo written on the lid", "Thing") is :close
  expect compare("Hydroflask", each("Hydro", "Hydro, flask", "Hydro/Flask"), "Thing") is :differs
  expect compare("★", "♥", "Thing") is :differs
}

test "the same words agree, however each side spaces them" (pieces: Pieces) {
  (noted, answer) = (spaced(pieces, it => it.noted), spaced(pieces, it => it.answer))
  expect compare(noted, answer, "Thing") is :agrees
  expect compare("Blue {noted}", "I think it's {answer} in dark blue", "Thing") is :agrees
  expect compare(noted, "Yeti or {answer}", "Thing") is :close
  expect compare(noted, "not {answer}", "Thing") is :close
}

test "no spacing makes up for a word that's left out" (pieces: Pieces) {
  noted = spaced(pieces, _ => :space)
  for missing in pieces {
    answer = spaced(pieces.filter(it => it.term != missing.term), it => it.answer)
    expect compare(noted, "It's {answer}", "Thing") is :close | :differs
  }
}

// ## Apostrophes and other marks

test "an apostrophe inside a word parts it, and possessives and denials are still known" {
  expect compare("Arc'teryx", "Arcteryx", "Thing") is :agrees
  expect compare("Arcteryx", "Arc’teryx", "Thing") is :agrees
  expect compare("O'Neill", each("Oneill", "O Neill"), "Thing") is :agrees
  expect compare("O'Shea", "Ohea", "Thing") is :differs
  expect compare("Levi's", "Levi", "Thing") is :agrees
  expect compare("Ear is torn", "Ear isn't torn", "Thing") is :close
}

test "an s after an apostrophe is only dropped if it ends the word" {
  (noted, spaced, clipped) = each(("O'Shea", "O Shea", "Ohea"), ("O'Brien", "O Brien", "Orien"))
  expect compare(noted, spaced, "Thing") is :agrees
  expect compare(noted, clipped, "Thing") is :differs
}

// An s after an apostrophe is a possessive, so it's left apart.
fn parted_by(mark: Str, pieces: [Piece], gap_of: fn(Piece) -> Gap) -> Text {
  var text = "Arc"
  for piece in pieces {
    gap = if piece.term is :s { " " } else { gap_of(piece).text }
    text.add("{gap.replace("-", mark)}{piece.term.name}")
  }

  text
}

test "an apostrophe inside a word does what a hyphen does, in scoring and in posting" (
  pieces: Pieces,
) {
  results = ["-", "'", "’", "‘"].map(mark => {
    noted = parted_by(mark, pieces, it => it.noted)
    (answer, public) =
      (parted_by(mark, pieces, it => it.answer), parted_by(mark, pieces, it => it.public))
    withheld = Details { brand: noted }
    (
      [answer, "It's {answer}", parted_by(mark, pieces[1..], it => it.answer)].map(
        it => (compare(noted, it, "Thing"), compare("Moose, {noted}", it, public))
      ),
      (given_away(withheld, public, ""), given_away(withheld, "Thing", public)),
    )
  })

  expect results.all(it => it == results[0])
}

test "a word in quotation marks keeps its first letter" {
  expect compare("Size 'S'", "Size M", "Thing") is :close
  expect compare("‘Sam’ on the tag", "Sam on the tag", "Thing") is :agrees
  expect compare("Sam on the tag", "The tag says 'Sam'", "Thing") is :agrees
  expect compare("J.J.'s name", "name is JJ", "Thing") is :agrees
}

test "quotation marks around a word never change a verdict" (word: Term, other: Term, rest: Terms) {
  for (open, close) in [
    (" '", "'"), (":'", "'"), (" ‘", "’"), (" ’", "’"), (" \"", "\""), (" (", ")"),
  ] {
    (quoted, bare) = ("{open}{word.name}{close}", " {word.name}")
    (start, unquoted) = (phrase(rest), "{other.name} on {phrase(rest)}")
    expect compare("{start}{quoted}", unquoted, "Thing")
      == compare("{start}{bare}", unquoted, "Thing")
    expect compare(unquoted, "{start}{quoted}", "Thing")
      == compare(unquoted, "{start}{bare}", "Thing")
  }
}

test "a vowel that's written as a mark is part of its word, but an emoji's mark is no word" {
  expect compare("मीरा", "मारी", "Thing") is :differs
  expect compare("मीरा", "It says मीरा", "Thing") is :agrees
  expect compare("Mia \u{2764}\u{fe0f}", "Mia", "Thing") is :agrees
}

// ## Slips

test "a slip may be a letter that's wrong, added or left out, and may go with a plural" {
  typed = each("patagonia", "pategonia", "patagona", "pattagonia", "patagoni")
  expect compare("Patagonia", typed, "Thing") is :agrees
  expect compare("Stickers", "stiker", "Thing") is :agrees
  expect compare("Sticker", "stikers", "Thing") is :agrees
}

test "a slip is forgiven in a word of six letters, even if it ends in s or the answer has five" {
  expect compare("Thomas", each("Thommas", "Tomas"), "Thing") is :agrees
  (noted, answer) =
    each(("Charles", "Charls"), ("Reebok", "Rebok"), ("Disney", "Disny"), ("Yellow", "Yelow"))
  expect compare(noted, answer, "Thing") is :agrees
}

test "no slip is forgiven in a shorter word or a number, and two never are" {
  (noted, answer) = each(
    ("Mia", "Mya"),
    ("Sarah", "Sara"),
    ("Maria", "Marian"),
    ("Boots", "Books"),
    ("Marcus", "Markos"),
    ("Marcus", "Marco"),
    ("Patagonia", "Petegonia"),
    ("Patagonia", "Patagon"),
    ("5551234", "5551235"),
  )
  expect compare(noted, answer, "Thing") is :differs
  expect compare("Daniel and Daniela", "Daniel", "Thing") is :close
}

test "a short name has to be exact in any alphabet, and a long one may have a slip" {
  expect compare("Маша on the tag", "Даша on the tag", "Thing") is :close
  expect compare("李明", "李昊", "Thing") is :differs
  expect compare("Александра", each("Алексадра", "Алексындра"), "Thing") is :agrees
}

// These spell no little word, and often end in an s, which may be taken for a plural.
table Letter | text: Str {
  b          | "b"
  e          | "e"
  s          | "s"
  ya         | "я"
}

type Spelled = List<Letter> where 3 <= it.size <= 9

fn text_of(letters: [Letter]) -> Text { letters.map(it => Text(it.text)).join("") }

// Gives every word that has one letter wrong, added or left out.
fn slips_of(word: [Letter]) -> List<Text> {
  var slips = List<Text>()
  for at in 0..=word.size {
    (start, end) = (text_of(word[..at]), text_of(word[min(at + 1, word.size)..]))
    slips.push("{start}{end}")
    for letter in ["s", "z"] {
      slips.extend(["{start}{letter}{end}", "{start}{letter}{text_of(word[at..])}"])
    }
  }

  slips.filter(it => it != text_of(word))
}

test "any one slip is forgiven just if the noted word has six letters or more" (word: Spelled) {
  noted = text_of(word)
  for typed in slips_of(word) {
    may_be_plural = typed == "{noted}s" or noted == "{typed}s"
    if word.size < 6 and may_be_plural { continue }
    expected: Verdict = if word.size >= 6 { :agrees } else { :differs }
    expect (typed, compare(noted, typed, "Thing")) == (typed, expected)
    if word.size >= 6 {
      expect (typed, compare("Blue {noted}", "{typed}, dark blue", "Thing")) == (typed, :agrees)
    } else {
      expect (typed, compare(noted, "{noted} {typed} Zoe", "Thing")) == (typed, :close)
    }
  }
}

test "two wrong letters are never forgiven" (word: Spelled) {
  for second in 0..word.size {
    for first in 0..second {
      parts = [word[..first], word[first + 1..second], word[second + 1..]]
      expect compare(text_of(word), parts.map(it => text_of(it)).join("z"), "Thing") is :differs
    }
  }
}

test "one word of the detail isn't taken for a slip of another" {
  noted = "Daniel and Daniela on the tag"
  expect compare(noted, each("Daniel on the tag", "Daniela on the tag", "Dan-iel tag"), "Thing")
    is :close
  expect compare(noted, "Daniel and Daniella on the tag", "Thing") is :agrees
  expect compare("Gray body, grey ears", "gray body and ears", "Thing") is :agrees
}

test "one word of an answer isn't taken for a slip of two" {
  expect compare("Daniela and Daniele", "Daniel", "Thing") is :close
  expect compare("Joanna and Joanne", "Joann", "Thing") is :close
  expect compare("Joanna and Joanne", each("Joana and Joane", "Joanna and Joann"), "Thing")
    is :agrees
}

test "two noted words need two in the answer, however alike they are" (word: Spelled) {
  (first, second) = ("{text_of(word)}k", "{text_of(word)}m")
  for typed in [text_of(word), "{text_of(word)}z", copy first] {
    expect compare("{first} and {second}", typed, "Thing") is :close | :differs
  }
}

// ## Guesses

test "hedging or denying never agrees" {
  expect compare("Blue", "red or blue", "") is :close
  expect compare("Size 8", "size 7 or 8", "") is :close
  expect compare("Apple", "Apple iPhone 12 or 13", "") is :close
  expect compare("Keen", "Nike Adidas Keen Teva", "") is :close
  expect compare("Stickers", "no stickers", "") is :close
}

test "two guesses are at best close, unless the noted detail has an \"or\" too" {
  expect compare("Nike", "Nike or Adidas", "Thing") is :close
  expect compare("Nike", "Puma or Adidas", "Thing") is :differs
  expect compare("Navy or black", "black or navy", "Thing") is :agrees
}

test "offering a second guess is close, wherever it's put and however much is right" (
  before: Terms,
  right: Term,
  after: Terms,
  guess: Term,
) {
  noted = phrase(before + [right] + after)
  for link in [" or ", ", OR maybe ", "-or-", " and/or "] {
    for choice in ["{right.name}{link}{guess.name}", "{guess.name}{link}{right.name}"] {
      expect compare(noted, "{phrase(before)} {choice} {phrase(after)}", "Big or small") is :close
    }
  }

  // The ranger may be the one who isn't sure.
  expect compare("{noted} or {guess.name}", "{guess.name} or {noted}", "Thing") is :agrees
  expect compare("{noted} for Dior", "Dior {noted}", "Thing") is :agrees
}

test "a list of guesses is close in any spacing" {
  expect compare("Hydroflask", "Yeti Stanley Hydro Flask", "Thing") is :close
  expect compare("Size 8", "size8 9", "Thing") is :close
  expect compare("Dark blue", "darkblue red", "Thing") is :close
}

// A digit after a long word is a slip, so these would be right guesses that cost nothing.
test "digits don't hide a list of guesses" {
  expect compare("Patagonia", "Columbia1 Patagonia1 Marmot1", "Thing") is :close
  expect compare("Apple", each("Apple 13 or Samsung 22", "Apple 13 Nokia 3 Moto 8"), "Thing")
    is :close
}

// ## Numbers, initials and symbols

test "two numbers aren't run together" {
  expect compare("1.5", "15", "Thing") is :differs
  expect compare("Size 1.5", "Size 15", "Thing") is :close
}

test "no two numbers are taken for one" (first: u8, second: u8, gap: Gap) {
  if gap is :nothing { return }
  (parted, joined) = ("{first}{gap.text}{second}", "{first}{second}")
  expect compare(parted, joined, "Thing") is :differs
  expect compare(joined, parted, "Thing") is :differs
  expect compare("Size {parted} oz", "size{joined}oz", "Thing") is :differs
  expect compare("Size {parted} oz", "size{parted}oz", "Thing") is :agrees
}

test "another number, initial or symbol in the noted one's place is only close" {
  (noted, answer) = each(
    ("Size 5.5", "Size 5"),
    ("Size 5", "Size 5.5"),
    ("Size 5½", "Size 5"),
    ("1.5", "5.1"),
    ("32 oz", "32oz 40oz 64oz"),
    ("J.J.", "J.K."),
    ("Initial A", "Initial B"),
    ("A on the tag", "B on the tag"),
    ("Big A scratched on the lid", "Big B scratched on the lid"),
    ("★ on the tag", "♥ on the tag"),
    ("$20 bill", "£20 bill"),
    ("∞ charm", "+ charm"),
  )
  expect compare(noted, answer, "Thing") is :close
}

// With so few, two numbers often have the same parts in another order or repeated.
table Part   | text: Str {
  one        | "1"
  five       | "5"
  fifteen    | "15"
  and_a_half | "5½"
}

type Parts = List<Part> where 1 <= it.size <= 3

test "a number agrees with itself, and with no other" (noted: Parts, guess: Parts, rest: Terms) {
  for mark in [".", ",", "/"] {
    detail = "{phrase(rest)} size {noted.map(part => Text(part.text)).join(mark)}"
    for (parts, expected) in [(copy noted, true), (copy guess, guess == noted)] {
      answer = "It's size {parts.map(part => Text(part.text)).join(mark)}, {phrase(rest)}"
      expect (compare(detail, answer, "Thing") is :agrees) == expected
    }
  }
}

test "an initial or a symbol agrees with itself, and with no other" (before: Terms, after: Terms) {
  (right, wrong) = each(
    ("J.J.", "J.K."),
    ("A", "B"),
    ("I", "T"),
    ("Я.Я.", "Я.Ю."),
    ("★", "♥"),
    ("$", "€"),
    ("∞", "+"),
  )
  (start, end) = ("Has {phrase(before)} initial ", ", {phrase(after)}")
  expect compare("{start}{right}{end}", "It {start}{right}{end}", "Thing") is :agrees
  for guess in [Text(wrong), "{right} {wrong}"] {
    expect compare("{start}{right}{end}", "{start}{guess}{end}", "Thing") is :close
  }
}

test "a true answer may write its numbers and initials another way, or add what's public" {
  (noted, answer) = each(
    ("555.123.4567", "555-123-4567"),
    ("Size 5.5", "5,5 is the size."),
    ("Size 5½", "size 5 ½"),
    ("iPhone 12 128 GB", "128GB iPhone12"),
    ("Size 8", "2 boots, size 8"),
    ("2 boots, size 8", "size 8"),
    ("REI size M", "R.E.I., a size M"),
    ("Whistle in left pocket", "Size M, whistle in left pocket"),
    ("Mia on the tag", "Mia on the tag ♥"),
    ("Stickers", "Stickers, and no laces"),
    ("Stickers, no laces", "Stickers"),
    ("Dark green", "Dark green T-shirt"),
    ("A moose on the front", "T-shirt with a moose on the front"),
    ("Moose with a red hat", "I'm sure it's a moose with a red hat"),
  )
  expect compare(noted, answer, "2 boots with no laces") is :agrees
}

test "knowing the model costs nothing if the noted detail has no number" {
  expect compare("Apple", "Apple iPhone 13", "Thing") is :agrees
  expect compare("Hydro Flask", each("Hydro Flask 40oz", "Hydro Flask 40 oz"), "Thing") is :agrees
  expect compare("Lego", "60283", "Thing") is :differs
  expect compare("Size 5", each("Size 5 6", "Size 5.5"), "Thing") is :close
  expect compare("32 oz", "32oz 40oz 64oz", "Thing") is :close
}

table Model    | text: Str {
  whole        | "13"
  unit         | "40oz"
  code         | "XR500b"
  decimal      | "1.5L"
  mixed        | "5½oz"
  fraction     | "¾L"
  other_script | "٤٠"
}

type Models = List<Model> where 1 <= it.size <= 4

test "numbers never change the verdict on a detail that has none, and are guesses if it has one" (
  noted: Terms,
  before: Terms,
  after: Terms,
  models: Models,
) {
  (detail, numbers) = ("Blue {phrase(noted)}", models.map(it => Text(it.text)).join(" "))
  for (start, end) in [
    (phrase(before), phrase(after)),
    (copy detail, phrase(after)),
    (copy detail, Text("")),
    (Text("navy"), Text("")),
  ] {
    expect compare(detail, "It's {start}, {numbers}, {end}", "Thing")
      == compare(detail, "It's {start}, {end}", "Thing")
  }

  expect compare("{detail} 7", "{detail} 7 {numbers}", "Thing") is :close
}

// ## Denials

test "a denial is close, however it's worded and whatever the description says" {
  expect compare("Left ear torn", each("Left ear isn't torn", "Left ear never torn"), "Thing")
    is :close
  expect compare("Stickers", "No stickers", "Bottle with no lid") is :close
  expect compare("No stickers", "Stickers", "Bottle with no lid") is :close
  expect compare("Stickers", "None of the stickers", "Tent with none of its pegs") is :close
}

table Denial | text: Str {
  no         | "no"
  not_       | "NOT"
  none_of    | "none of"
  never_     | "never"
  without    | "without"
  cannot     | "cannot"
  is_not     | "isn't"
  does_not   | "doesn’t"
  hurried    | "doesnt"
}

test "a detail and its denial never agree, but two denials do" (
  before: Terms,
  denial: Denial,
  denied: Term,
  after: Terms,
  is_public: Bool,
) {
  description: Text = if is_public { "Thing, {denial.text} lid" } else { "Thing" }
  plain = "{phrase(before)} {denied.name} {phrase(after)}"
  negative = "{phrase(before)} {denial.text} {denied.name} {phrase(after)}"
  expect compare(plain, negative, description) is :close
  expect compare(negative, plain, description) is :close
  expect compare(negative, "I think {negative}", description) is :agrees
}
