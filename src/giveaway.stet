// Whether text that families will see spells out a withheld detail, which anyone could then copy.
import unicode
import ../share/details { Details, Topic }
import ../share/words
import ./likeness
import ./sites
import ./spacing { stems_of }

// Returns a topic whose whole answer could be copied from the public text.
pub fn given_away(withheld: Details, description: Str, place: Str) -> Topic? {
  site = sites.site_in(place)
  Topic.all.first_where(topic => {
    // It's only chance if a size 12 shoe is found at site 12.
    detail = withheld.about(topic)
    is_shown(detail, description, if site?.is_numbered(detail) == true { "" } else { place })
  })
}

fn is_shown(detail: Str, description: Str, place: Str) -> Bool {
  shown = spacing.split(description) + spacing.split(place)
  noted = spacing.split(detail)
  if noted.all(word => word.is_little()) {
    // The ♥ is all that there is to know of "A ♥ on it".
    (telling, seen) = (symbols_and_numerals(detail), symbols_and_numerals("{description} {place}"))
    if not telling.is_empty() { return telling.all(it => seen.has(it)) }
    return not noted.is_empty()
      and (noted.all(word => shown.any(it => it.text == word.text))
        or spacing.has_respaced(shown, noted))
  }

  (public, stems) = (spacing.public_words(noted, shown), stems_of(shown))
  stems_of(noted.filter(word => not public.has(word)))
    .all(secret => stems.any(stem => likeness.is_spelled_alike(secret, stem)))
}

// Numerals such as ½ and Ⅻ are in no word, so they're looked for as symbols are.
fn symbols_and_numerals(text: Str) -> List<Text> {
  words.plain_chars_where(text, char => {
    words.is_symbol(char)
      or unicode.category(char) is :decimal_number | :letter_number | :other_number
  })
}
