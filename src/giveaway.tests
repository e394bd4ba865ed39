import ./phrases { Pieces, spaced }

expect given_away(Details { color: "Red" }, "A red kite", "") == :color
expect given_away(Details { color: "Red" }, "A kite, the one that's tattered", "") is none
expect given_away(Details { marking: "Star on the kite" }, "A kite", "") is none
expect given_away(Details { brand: "Keen" }, "Sandals", "In a Keen box") == :brand
expect given_away(Details { special: "12" }, "Sandals", "Site 12") is none
expect given_away(Details { special: each(" 12 ", "#12", "012") }, "Sandals", "B-012") is none
expect given_away(Details { special: each("Size 12", "B12") }, "Odd size", "B 12") == :special
expect given_away(Details { marking: "'Sam'" }, "Bottle marked Sam", "") == :marking
expect given_away(Details { marking: "Sam" }, "Bottle marked 'Sam'", "") == :marking
expect given_away(Details { marking: "A" }, "A T-shirt", "") == :marking
expect given_away(Details { wear: "-" }, "A T-shirt", "") is none

test "a detail is given away by its words in any spacing, unless it has a secret one too" (
  pieces: Pieces,
) {
  (noted, public) = (spaced(pieces, it => it.noted), spaced(pieces, it => it.public))
  for (description, place) in [("Old {public} thing", ""), ("Thing", "Near {public}")] {
    for (detail, is_given_away) in [(copy noted, true), ("Moose, {noted}", false)] {
      checked = details.Detail.of(detail) else continue
      withheld = Details { brand: checked }
      expect (given_away(withheld, description, place) is not none) == is_given_away
    }
  }
}

test "a detail is given away by anything that agreement would take for the same" {
  (noted, shown) =
    each(("Gray", "Grey"), ("★", "★"), ("REI", "R.E.I."), ("Bottlecap", "cap bottle"))
  description = "Thing, {shown}"
  expect given_away(Details { marking: noted }, description, "") == :marking
}

table Mark | text: Str {
  twelve   | "12"
  long     | "4417"
  name     | "Mia"
  price    | "$12"
  article  | "A"
}

type Marks = List<Mark> where 1 <= it.size <= 3

fn marks_text(marks: [Mark]) -> details.Detail {
  details.Detail.of(marks.map(it => Text(it.text)).join(" ")) else panic("that's too long")
}

test "a spot gives away just what a description would, but for its site's number alone" (
  noted: Marks,
  shown: Marks,
) {
  withheld = Details { marking: marks_text(noted) }
  for (start, is_at_site_12) in [
    ("Site 12,", true), ("12,", true), ("Loop 4417 #12,", true), ("B-12,", true),
    ("Beach,", false), ("Locker 12,", false), ("Loop 12 site 7,", false),
  ] {
    text = "{start} note saying {marks_text(shown)}"
    in_description = given_away(withheld, text, "Dock")
    is_let_off = is_at_site_12 and noted == [:twelve]
    expect (text, given_away(withheld, "Thing", text))
      == (text, if is_let_off { none } else { in_description })

    // Being at that site is no reason to have its number in the description.
    if noted == [:twelve] { expect given_away(withheld, "Thing 12", text) == :marking }
  }
}

test "any letter, number or symbol gives itself away, and no punctuation does" (drawn: Char) {
  for char in [drawn] + "$€£¢+−=<~|∞×♥©°🐻½Ⅻ௧-.,'#&*/…".chars.list() {
    group = unicode.category(char).label
    (withheld, text) = (Details { marking: "{char}" }, "Thing marked {char} here")
    refusals = [given_away(withheld, text, ""), given_away(withheld, "Thing", text)]
    if group.starts_with("P") {
      expect (char, refusals.all(it => it is none)) == (char, true)
    } else if group is "Lu" | "Ll" | "Nd" | "Nl" | "No" | "Sc" | "Sm" | "So" {
      expect (char, refusals.all(it => it == :marking)) == (char, true)
    }
  }
}

// A little word or a symbol.
table Scrap | text: Str | is_symbol: Bool {
  a         | "A"       | false
  on        | "On"      | false
  the       | "the"     | false
  heart     | "♥"       | true
  infinity  | "∞"       | true
  dollar    | "$"       | true
}

type Scraps = List<Scrap> where it.size <= 4

fn scraps_text(scraps: [Scrap], gap: Str) -> details.Detail {
  details.Detail.of(scraps.map(it => Text(it.text)).join(gap)) else panic("that's too long")
}

test "symbols and little words are given away by all of them, or by all of the symbols" (
  noted: Scraps,
  described: Scraps,
  in_spot: Scraps,
) {
  withheld = Details { marking: scraps_text(noted, " - ") }
  telling = if noted.any(it => it.is_symbol) {
    noted.filter(it => it.is_symbol)
  } else {
    copy noted
  }

  for shown in [copy described, described + noted] {
    refusal =
      given_away(withheld, "Thing, {scraps_text(shown, ", ")}", "Dock {scraps_text(in_spot, " ")}")
    is_all_shown = not noted.is_empty() and telling.all(it => shown.has(it) or in_spot.has(it))
    expect (refusal is not none) == is_all_shown
  }
}

test "little words are given away in any spacing, but not inside a longer word" {
  (noted, shown) = each(("On", "O.N."), ("A.I.", "AI"), ("AT", "A-T"), ("$", "＄"))
  expect given_away(Details { marking: noted }, "Thing, {shown}", "") == :marking
  expect given_away(Details { marking: each("On", "A") }, "Onion bag", "Station") is none
}
