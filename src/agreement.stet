// How well a family's answers agree with a find's withheld details. This only compares words, so
// rangers are shown both texts beside it, and the decision is theirs.
import unicode
import ../share/details { Details, Topic }
import ../share/words
import ./contradiction
import ./likeness
import ./spacing { Word, stems_of }

pub type Verdict = agrees | close | differs | unanswered | not_noted

pub data Comparison { key topic: Topic, noted: Text, answer: Text, verdict: Verdict }

// `lines` leaves out the topics that neither side said anything about.
pub data Agreement { percent: Int, lines: List<Comparison> }

pub fn between(withheld: Details, answers: Details, description: Str) -> Agreement {
  // Each line has its own topic's two texts, and a verdict on those.
  claim every line in result.lines {
    line.noted == withheld.about(line.topic)
      and line.answer == answers.about(line.topic)
      and line.verdict == compare(line.noted, line.answer, description)
  }

  // No noted detail is left out.
  claim every topic in Topic.all {
    withheld.about(topic).is_blank() or any line in result.lines { line.topic == topic }
  }

  var lines = List<Comparison>()
  for topic in Topic.all {
    (noted, answer) = (withheld.about(topic), answers.about(topic))
    if noted.is_blank() and answer.is_blank() { continue }
    lines.push(Comparison { topic, verdict: compare(noted, answer, description), noted, answer })
  }

  Agreement { percent: percent(lines.map(line => line.verdict)), lines }
}

// Each detail that was noted has an equal share, and a close answer earns half of it.
fn percent(verdicts: [Verdict]) -> Int {
  noted = verdicts.count(it => it is not :not_noted)
  if noted == 0 { return 0 }
  (100 * verdicts.count(it => it is :agrees) + 50 * verdicts.count(it => it is :close)) / noted
}

fn compare(noted: Str, answer: Str, description: Str) -> Verdict {
  // Nobody earns anything by leaving a question blank.
  claim if answer.is_blank() { result is :unanswered | :not_noted }
  claim if answer == noted and not noted.is_blank() { result is :agrees }
  claim if result is :agrees {
    lacks_nothing(spacing.split(noted), spacing.split(answer), spacing.split(description))
  }

  if noted.is_blank() { return :not_noted }
  if answer.is_blank() { return :unanswered }

  // This lets a detail agree that has no word that counts, such as "★" or "A".
  (noted_words, answer_words) = (spacing.split(noted), spacing.split(answer))
  if noted_words == answer_words and unicode.name_key(noted) == unicode.name_key(answer) {
    return :agrees
  }

  numbers_count = contradiction.has_a_number(noted)
  verdict =
    compare_in_any_spacing(noted_words, answer_words, spacing.split(description), numbers_count)
  if verdict is not :agrees { return verdict }
  is_hedging = has_or(answer_words) and not has_or(noted_words)
  if is_hedging or contradiction.says_otherwise(noted, answer, description) {
    :close
  } else {
    :agrees
  }
}

// Either the answer is the whole detail letter for letter, or it has each word that counts.
spec fn lacks_nothing(noted: [Word], answer: [Word], description: [Word]) -> Bool {
  spacing.letters_of(noted, "") == spacing.letters_of(answer, "") or every word in noted {
    word.is_little()
      or spacing.is_public(word, noted, description)
      or is_answered(word, noted, answer)
  }
}

// A slip is only forgiven in a word that both sides space alike.
spec fn is_answered(word: Word, noted: [Word], answer: [Word]) -> Bool {
  stem = words.singular(word.text)
  is_said = any other in answer { is_same_word(word.text, other.text) }
  is_said or any twin in noted {
    likeness.is_spelled_alike(stem, words.singular(twin.text))
      and spacing.is_spelled_in(twin, noted, answer)
  }
}

spec fn is_same_word(noted: Str, typed: Str) -> Bool {
  likeness.is_spelled_alike(words.singular(noted), words.singular(typed))
    or likeness.is_slip(noted, typed)
}

fn has_or(said: [Word]) -> Bool { said.any(word => word.text == "or") }

fn compare_in_any_spacing(
  noted: [Word],
  answer: [Word],
  description: [Word],
  numbers_count: Bool,
) -> Verdict {
  claim if result is :agrees { lacks_nothing(noted, answer, description) }

  (public, copied) =
    (spacing.public_words(noted, description), spacing.public_words(answer, description))

  // This is what lets initials agree where they spell a little word, as A.T. does.
  if spacing.is_respaced(noted, answer) and not is_only_copied(answer, copied) { return :agrees }

  // What the answer has in common with the noted detail is compared as the detail spaces it.
  common = spacing.overlaps(noted, answer).filter(it => not is_only_copied(it.second, copied))
  given = Set.of(common.flat_map(it => it.first))
  used = Set.of(common.flat_map(it => it.second))
  secret = noted.filter(word => not public.has(word))
  said = secret.filter(word => given.has(word))
    + answer.filter(word => not used.has(word) and not copied.has(word))
  prove every word in given { spacing.is_spelled_in(word, noted, answer) }
  prove every word in said {
    answer.has(word)
      or (secret.has(word) and noted.has(word) and spacing.is_spelled_in(word, noted, answer))
  }

  verdict = compare_key_words(secret, said, numbers_count)
  prove if verdict is :agrees {
    every word in secret { word.is_little() or is_answered(word, noted, answer) }
  }

  verdict
}

fn is_only_copied(said: [Word], copied: Set<Word>) -> Bool {
  said.any(word => copied.has(word)) and said.all(word => copied.has(word) or word.is_little())
}

fn compare_key_words(noted: [Word], said: [Word], numbers_count: Bool) -> Verdict {
  claim if result is :agrees {
    every word in noted {
      word.is_little() or any other in said { stands_for(other, word, noted) }
    }
  }

  (wanted, given) = (noted.filter(it => not it.is_little()), said.filter(it => not it.is_little()))
  verdict = compare_words(wanted, given)
  if numbers_count or verdict is not :close { return verdict }

  // The owner may know a model or a size that the ranger didn't note. Such a word costs nothing
  // only if it earns nothing, or "Columbia1 Patagonia1 Marmot1" would agree with any of them as a
  // slip.
  is_right = compare_words(wanted, given.filter(word => not word.is_in_number)) is :agrees
  if is_right { :agrees } else { :close }
}

spec fn stands_for(other: Word, word: Word, noted: [Word]) -> Bool {
  (stem, other_stem) = (words.singular(word.text), words.singular(other.text))
  likeness.is_spelled_alike(stem, other_stem)
    or (likeness.is_slip(word.text, other.text) and not noted.has(other))
}

fn is_alike(word: Word, other: Word) -> Bool {
  likeness.is_spelled_alike(words.singular(word.text), words.singular(other.text))
}

// Neither side has any little words.
fn compare_words(noted: [Word], said: [Word]) -> Verdict {
  // Any one word may be the one that only the owner knows.
  claim if result is :agrees {
    every word in noted {
      any other in said {
        stands_for(other, word, noted)
          and (is_alike(word, other) or every it in noted { not is_alike(it, other) })
      }
    }
  }

  // "Daniel" isn't a slip for "Daniela" if the detail has both.
  unsaid = noted.filter(word => not said.any(other => is_alike(word, other)))
  others = said.filter(other => not noted.any(word => is_alike(word, other)))
  slipped = unsaid.filter(word => others.any(other => likeness.is_slip(word.text, other.text)))
  prove every other in others { said.has(other) and not noted.has(other) }
  prove every word in slipped {
    any other in said {
      stands_for(other, word, noted) and every it in noted { not is_alike(it, other) }
    }
  }

  prove every word in noted {
    unsaid.has(word)
      or any other in said { stands_for(other, word, noted) and is_alike(word, other) }
  }

  // Nor is it a slip for both of "Daniela and Daniele".
  slips = others.filter(other => slipped.any(word => likeness.is_slip(word.text, other.text)))
  stems = stems_of(noted)
  hits = stems.size - stems_of(unsaid).size + min(stems_of(slipped).size, stems_of(slips).size)
  if hits == 0 {
    return if likeness.share_a_color(stems, stems_of(said)) { :close } else { :differs }
  }

  // Someone who lists every color, size or brand is sure to include the right one.
  extra = stems_of(others.filter(other => {
    other.is_in_number or not noted.any(word => likeness.is_slip(word.text, other.text))
  }))

  is_hedging =
    extra.size > hits or extra.any(word => likeness.is_color(word) or word.to_int() is not none)
  is_whole = unsaid.all(word => slipped.has(word)) and hits == stems.size
  if is_whole and not is_hedging { :agrees } else { :close }
}
