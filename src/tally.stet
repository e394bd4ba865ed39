// Which words of a noted detail an answer has. Little words don't count, and nor do those of the
// public description.
import ../share/words
import ./likeness
import ./spacing { Word, stems_of }

pub type Tally {
  pub readonly wanted: List<Word>,  // the detail's words that count
  pub readonly given: List<Word>,   // the answer's, spaced as the detail spaces them
  pub readonly spare: List<Word>,   // those of `given` that are spelled like none of `wanted`
  pub readonly right_count: Int,    // how many different words of `wanted` are given, or slipped
  pub readonly is_whole: Bool,      // whether that's all of them
}
  // Any one word may be the one that only the owner knows.
  claim if @is_whole { has_each(@wanted, @given) }

pub fn of(noted: [Word], answer: [Word], description: [Word]) -> Tally {
  claim if has_each(result.wanted, result.given) { lacks_nothing(noted, answer, description) }

  (public, copied) =
    (spacing.public_words(noted, description), spacing.public_words(answer, description))

  // This is what lets initials agree where they spell a little word, as A.T. does.
  if spacing.is_respaced(noted, answer) and not is_only_copied(answer, copied) {
    return Tally { wanted: noted, given: noted, spare: [], right_count: noted.size, is_whole: true }
  }

  // What the answer has in common with the noted detail is taken as the detail spaces it.
  common = spacing.overlaps(noted, answer).filter(it => not is_only_copied(it.second, copied))
  spelled = Set.of(common.flat_map(it => it.first))
  used = Set.of(common.flat_map(it => it.second))
  wanted = noted.filter(word => not public.has(word) and not word.is_little())
  given = wanted.filter(word => spelled.has(word))
    + answer.filter(word => not used.has(word) and not copied.has(word) and not word.is_little())
  prove every word in spelled { spacing.is_spelled_in(word, noted, answer) }
  prove every word in given {
    answer.has(word)
      or (wanted.has(word) and noted.has(word) and spacing.is_spelled_in(word, noted, answer))
  }

  prove if has_each(wanted, given) {
    every word in wanted { is_answered(word, noted, answer) }
  }

  count(wanted, given)
}

fn is_only_copied(said: [Word], copied: Set<Word>) -> Bool {
  said.any(word => copied.has(word)) and said.all(word => copied.has(word) or word.is_little())
}

// Neither side has any little words.
pub fn count(take wanted: List<Word>, take given: List<Word>) -> Tally {
  claim result.wanted == wanted and result.given == given

  // Slips are only looked for among the rest, so "Daniel" isn't one for "Daniela" if the detail has
  // both.
  unsaid = wanted.filter(word => not given.any(other => is_alike(word, other)))
  spare = given.filter(other => not wanted.any(word => is_alike(word, other)))
  slipped = unsaid.filter(word => spare.any(other => likeness.is_slip(word.text, other.text)))
  prove every other in spare { given.has(other) and not wanted.has(other) }
  prove every word in slipped {
    any other in given {
      stands_for(other, word, wanted) and every it in wanted { not is_alike(it, other) }
    }
  }

  prove every word in wanted {
    unsaid.has(word)
      or any other in given { stands_for(other, word, wanted) and is_alike(word, other) }
  }

  wanted_count = stems_of(wanted).size
  said_count = wanted_count - stems_of(unsaid).size
  right_count = said_count + forgiven_count(slipped, spare)
  is_whole = right_count == wanted_count and unsaid.all(word => slipped.has(word))
  Tally { wanted, given, spare, right_count, is_whole }
}

// No more words are forgiven than there are slips, so "Daniel" isn't both "Daniela and Daniele".
fn forgiven_count(slipped: [Word], spare: [Word]) -> Int {
  slips = spare.filter(other => slipped.any(word => likeness.is_slip(word.text, other.text)))
  min(stems_of(slipped).size, stems_of(slips).size)
}

fn is_alike(word: Word, other: Word) -> Bool {
  likeness.is_spelled_alike(words.singular(word.text), words.singular(other.text))
}

pub fn Tally.shares_a_color(self) -> Bool {
  likeness.share_a_color(stems_of(@wanted), stems_of(@given))
}

// ## What the claims mean

// Either the answer is the whole detail letter for letter, or it has each word that counts.
pub spec fn lacks_nothing(noted: [Word], answer: [Word], description: [Word]) -> Bool {
  spacing.letters_of(noted, "") == spacing.letters_of(answer, "") or every word in noted {
    word.is_little()
      or spacing.is_public(word, noted, description)
      or is_answered(word, noted, answer)
  }
}

// A slip is only forgiven in a word that both sides space alike.
spec fn is_answered(word: Word, noted: [Word], answer: [Word]) -> Bool {
  stem = words.singular(word.text)
  is_said = any other in answer { is_same_word(word.text, other.text) }
  is_said or any twin in noted {
    likeness.is_spelled_alike(stem, words.singular(twin.text))
      and spacing.is_spelled_in(twin, noted, answer)
  }
}

spec fn is_same_word(noted: Str, typed: Str) -> Bool {
  likeness.is_spelled_alike(words.singular(noted), words.singular(typed))
    or likeness.is_slip(noted, typed)
}

// No word of the detail is taken for a slip of another.
pub spec fn has_each(wanted: [Word], given: [Word]) -> Bool {
  every word in wanted {
    any other in given {
      stands_for(other, word, wanted)
        and (is_alike(word, other) or every it in wanted { not is_alike(it, other) })
    }
  }
}

spec fn stands_for(other: Word, word: Word, noted: [Word]) -> Bool {
  (stem, other_stem) = (words.singular(word.text), words.singular(other.text))
  likeness.is_spelled_alike(stem, other_stem)
    or (likeness.is_slip(word.text, other.text) and not noted.has(other))
}
