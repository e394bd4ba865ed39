import ./find { Place }
import ./matching
import ./park { lost_toy, stay_at, toy_at }
import ./report { Loss }

fn is_at_site(site: Place, place: Place) -> Bool {
  loss = Loss { ..lost_toy("pine"), stays: [stay_at("pine", 26, 28, site: site)] }
  matching.clues(loss, toy_at("pine", place: place).notice).is_at_their_site
}

test "a site is recognized when the ranger writes it another way" {
  expect is_at_site("A14", "A 14") and is_at_site("A 14", "a-14")
  expect is_at_site("B14", "Loop B, site 14") and is_at_site("Loop B site 14", "B 14")
  expect is_at_site("14", each("Site-14", "B14", "Under the table at site 14"))
  expect is_at_site(each("No. 14", "Space 14", "14, by the lake"), "Site 14")
  expect is_at_site("B14", "14") and is_at_site("Cedar cabin", "Cedar cabin, porch")
}

test "a spot that only mentions their number isn't their site" {
  expect not is_at_site("2", "Site 14, 2 feet from the table")
  expect not is_at_site("14", each("Beach, 14 m from dock", "Site 140"))
  expect not is_at_site("3", "Restroom 3") and not is_at_site("A14", "B 14")
  expect not is_at_site("Loop 1 site 4", each("Loop 4 site 1", "Loop 2 site 4"))
  expect not is_at_site("", "")
}

expect is_at_site("#14", "Site 14, under the table") and is_at_site("site a14", "A-14")
expect not is_at_site("A-14", "B-14") and not is_at_site("", "Showers")

test "loop A isn't loop B" {
  expect not is_at_site("A 14", "B 14")
  expect not is_at_site("Loop A, site 14", "Loop B, site 14")
}

test "a site is its own, and not one with the same number in another loop" {
  letter = "{Char(each(u8('A')..=u8('Z')))}"
  for form in ["_ 14", "_14", "_-14", "Loop _ site 14", "Site 14, loop _", "14 _"] {
    for theirs in [form.replace("_", letter), form.replace("_", letter).lower_ascii()] {
      for other in ["A", "B", "I", "S", letter] {
        place = "{form.replace("_", other)}, under a table"
        expect is_at_site(theirs, place) == (other == letter)
      }
    }
  }
}

// There are few of each, so that two sites often share one. A loop's number may be a site's too.
table Number | text: Str {
  one        | "1"
  four       | "4"
  fourteen   | "14"
  hundreds   | "140"
}

table LoopName | text: Str {
  a            | "A"
  b            | "B"
  i            | "I"
  one          | "1"
  four         | "4"
}

table Marker | text: Str {
  nothing    | ""
  site       | "Site"
  campsite   | "Campsite"
  space      | "Space"
  no         | "No."
  hash       | "#"
  both       | "Site #"
}

type Position = first | before_number | last
type Gap = nothing | space | hyphen | wide

data Spelling {
  number: Number,
  in_loop: LoopName?,
  marker: Marker,
  position: Position,
  says_loop: Bool,
  has_comma: Bool,
  gap: Gap,
  is_shouted: Bool,
  has_more: Bool,
}

fn spelled(way: Spelling) -> Place {
  var parts: List<Text> = [way.marker.text, way.number.text]
  if way.in_loop is some(it) {
    named: Text = if way.says_loop or it is :one | :four { "Loop {it.text}" } else { it.text }
    comma = if way.has_comma { "," } else { "" }
    match way.position {
      :first => parts.insert(0, "{named}{comma}")
      :before_number => parts.insert(1, named)
      :last => parts[1].add("{comma} {named}")
    }
  }

  var text = ""
  for part in parts.join(" ").words() {
    // Run together, two numbers would be another, and a lone letter would begin a word.
    is_needed = (text.bytes.last()?.is_digit() == true and part[0].is_digit())
      or (text.size == 1 and not text[0].is_digit() and part.size > 2)
    if not text.is_empty() {
      text.add(match way.gap {
        :nothing if not is_needed => ""
        :nothing | :space => " "
        :hyphen => "-"
        :wide => " \u{2013} "
      })
    }

    text.add(part)
  }

  if way.has_more {
    text = "{if way.marker is :nothing { "" } else { "Table 4 at " }}{text}, 1 m from a tree"
  }

  Place.of(if way.is_shouted { text.upper_ascii() } else { text }) else panic("that's too long")
}

test "however each is spelled, two sites are the same just if their numbers and any loops match" (
  theirs: Spelling,
  found: Spelling,
) {
  for place in [copy found, Spelling { ..found, number: theirs.number }] {
    loops_match = theirs.in_loop is none or place.in_loop is none or theirs.in_loop == place.in_loop
    (site, spot) = (spelled(theirs), spelled(place))
    expect (site, spot, is_at_site(site, spot))
      == (site, spot, theirs.number == place.number and loops_match)
  }
}

test "a number elsewhere in a spot is never taken for a site" (theirs: Spelling) {
  for form in [
    "Restroom _", "Beach, _ m from dock", "Opposite _", "By the piano. _ steps", "Loop _",
    "Near the site, _ m up", "Sites _ and 7", "Site 7, _ feet away", "Loop _ site 7",
    "Loop #_, site 7", "Table #_ at site 7", "_.5 miles up the trail", "Site _½",
  ] {
    spot = Place.of(form.replace("_", theirs.number.text)) else panic("that's too long")
    expect (spot, is_at_site(spelled(theirs), spot)) == (spot, false)
  }
}

test "a loop is read beside its site, and a stray letter isn't taken for one" {
  in_loop_b: Place = each(
    "B loop, site 14",
    "Site 14, B loop",
    "Loop B, site 14A",
    "Near a site 14, loop B",
    "B-014",
    "Site: (B14)",
    "Site B #14",
    "Ｂ１４",
  )
  expect is_at_site("B14", in_loop_b) and not is_at_site("A14", in_loop_b)
  in_no_loop: Place =
    each("Site 14, a few steps from the tap", "14, I think", "Mia's site 14", "Site 14's table")
  expect is_at_site("B14", in_no_loop)
}

test "the limits are as README.md gives them" {
  expect not is_at_site(
    "14",
    each("Behind 14", "No 14", "Site number 14", "Sites 14 and 15", "Site, 14", "2-14"),
  )

  expect is_at_site("14", each("14 m from dock", "Locker #14", "Between site 14 and site 15"))
  expect is_at_site("2", each("2nd shower", "2-14"))
  expect is_at_site("A14", each("Site 14 in loop B", "Oak loop, site 14"))
  expect not is_at_site("B14", "Site 14 a few steps from the tap")
  expect not is_at_site("RV 14", "RV-14") and not is_at_site("RV-14", "RV 14")
}

test "a family's text that has no site's number is compared by its words" {
  expect is_at_site("Cabin 3", "Porch of cabin 3") and is_at_site("Yurt A-2", "yurt A2")
  expect not is_at_site("Cabin 3", each("Cabin 4", "Site 3"))
  expect is_at_site("Loop A", "Loop A, site 14") and not is_at_site("Loop A", "Loop B, site 14")
}

test "a name needn't have its \"site\" in the spot, but has to have its \"space\"" {
  expect is_at_site(each("Group site", "Group campsite"), "Group area")
  expect not is_at_site("Group space", "Group area") and is_at_site("Group space", "Group spaces")
}

test "any text is the same site as itself, unless it has no word that counts" (text: Place) {
  expect is_at_site(text, text) or name_words(text).is_empty()
}
