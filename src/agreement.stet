// How well a family's answers agree with a find's withheld details. This only compares words, so
// rangers are shown both texts beside it, and the decision is theirs.
//
// An answer agrees if it has each word that counts (tally.stet), didn't get them by guessing
// (guessing.stet), and doesn't say something else with them (contradiction.stet).
import unicode
import ../share/details { Details, Topic }
import ./contradiction
import ./guessing
import ./spacing
import ./tally

pub type Verdict = agrees | close | differs | unanswered | not_noted

pub data Comparison { key topic: Topic, noted: Text, answer: Text, verdict: Verdict }

// `lines` leaves out the topics that neither side said anything about.
pub data Agreement { percent: Int, lines: List<Comparison> }

pub fn between(withheld: Details, answers: Details, description: Str) -> Agreement {
  // Each line has its own topic's two texts, and a verdict on those.
  claim every line in result.lines {
    line.noted == withheld.about(line.topic)
      and line.answer == answers.about(line.topic)
      and line.verdict == compare(line.noted, line.answer, description)
  }

  // No noted detail is left out.
  claim every topic in Topic.all {
    withheld.about(topic).is_blank() or any line in result.lines { line.topic == topic }
  }

  var lines = List<Comparison>()
  for topic in Topic.all {
    (noted, answer) = (withheld.about(topic), answers.about(topic))
    if noted.is_blank() and answer.is_blank() { continue }
    lines.push(Comparison { topic, verdict: compare(noted, answer, description), noted, answer })
  }

  Agreement { percent: percent(lines.map(line => line.verdict)), lines }
}

// Each detail that was noted has an equal share, and a close answer earns half of it.
fn percent(verdicts: [Verdict]) -> Int {
  noted = verdicts.count(it => it is not :not_noted)
  if noted == 0 { return 0 }
  (100 * verdicts.count(it => it is :agrees) + 50 * verdicts.count(it => it is :close)) / noted
}

fn compare(noted: Str, answer: Str, description: Str) -> Verdict {
  // Nobody earns anything by leaving a question blank.
  claim if answer.is_blank() { result is :unanswered | :not_noted }
  claim if answer == noted and not noted.is_blank() { result is :agrees }
  claim if result is :agrees {
    tally.lacks_nothing(spacing.split(noted), spacing.split(answer), spacing.split(description))
  }

  if noted.is_blank() { return :not_noted }
  if answer.is_blank() { return :unanswered }

  // This lets a detail agree that has no word that counts, such as "★" or "A".
  (noted_words, answer_words) = (spacing.split(noted), spacing.split(answer))
  if noted_words == answer_words and unicode.name_key(noted) == unicode.name_key(answer) {
    return :agrees
  }

  found = tally.of(noted_words, answer_words, spacing.split(description))
  if found.right_count == 0 {
    return if found.shares_a_color() { :close } else { :differs }
  }

  is_right = guessing.is_known_outright(noted, noted_words, answer_words, found)
    and not contradiction.says_otherwise(noted, answer, description)
  if is_right { :agrees } else { :close }
}
