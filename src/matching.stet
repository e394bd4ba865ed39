// Which finds a family's trip could have left behind, and which of those are likeliest. It's given
// only what's public about each find.
import time
import ../share/words
import ./find { Notice }
import ./report { Loss, Stay }
import ./sites { Site }
import ./spacing { Word }

const short_list_size = 5

pub data Candidate { find_id: Text, notice: Notice }

// Why a find may be theirs. `days_after_leaving` is 0 or less if it was found during their stay.
pub data Clues { is_at_their_site: Bool, shared_words: Int, days_after_leaving: Int }

// Returns the likeliest few of the candidates that could be theirs, best first.
pub fn short_list(loss: Loss, candidates: [Candidate]) -> List<Candidate> {
  claim every listed in result { listed.notice.found_on >= loss.last_had }
  claim every listed in result { candidates.has(listed) and listed.notice.kind == loss.kind }

  // Nobody is sent after something at a campground that they hadn't been to when it was found.
  claim every listed in result {
    any stay in loss.stays {
      stay.campground_id == listed.notice.campground_id and stay.arrived <= listed.notice.found_on
    }
  }

  // A find that could be theirs is left out only if the list is full.
  claim result.size == min(5, candidates.count(it => could_be_theirs(loss, it.notice)))

  claim every listed in result { could_be_theirs(loss, listed.notice) }
  claim if has_no_repeats(candidates) { has_no_repeats(result) }

  // The likeliest come first, and none is left out in favor of one that's less likely.
  claim every i in 1..result.size {
    not is_likelier(loss, result[i].notice, result[i - 1].notice)
  }

  claim every other in candidates {
    if could_be_theirs(loss, other.notice) and not result.has(other) {
      result.size == 5
        and every listed in result { not is_likelier(loss, other.notice, listed.notice) }
    }
  }

  var possible = candidates.filter(it => could_be_theirs(loss, it.notice))
  wording = wording_of(loss)
  possible.sort_by(it => clues_from(loss, wording, it.notice).rank())
  spec ranked = possible
  prove every later in 0..ranked.size {
    every earlier in 0..later {
      not is_likelier(loss, ranked[later].notice, ranked[earlier].notice)
    }
  }

  possible.truncate(short_list_size)

  possible
}

pub spec fn has_no_repeats(listed: [Candidate]) -> Bool {
  every later in 0..listed.size {
    every earlier in 0..later { listed[earlier].find_id != listed[later].find_id }
  }
}

// The order that NOTES.md gives.
pub spec fn is_likelier(loss: Loss, notice: Notice, other: Notice) -> Bool {
  (first, second) = (clues(loss, notice), clues(loss, other))
  lead = points_for(first) - points_for(second)
  lead > 0 or (lead == 0 and max(0, first.days_after_leaving) < second.days_after_leaving)
}

spec fn points_for(found: Clues) -> Int {
  if found.is_at_their_site { found.shared_words + 2 } else { found.shared_words }
}

pub fn could_be_theirs(loss: Loss, notice: Notice) -> Bool {
  notice.kind == loss.kind
    and notice.found_on >= loss.last_had
    and loss.stays.any(stay => could_leave(stay, loss.last_had, notice))
}

// They can't have left it at a campground if they still had it after leaving there.
fn could_leave(stay: Stay, last_had: time.Date, notice: Notice) -> Bool {
  stay.campground_id == notice.campground_id
    and stay.arrived <= notice.found_on
    and last_had <= stay.left
}

// The worst mistake would be to hide a family's own item from them. So if they dropped it on any
// day of any stay, and it was found there then or later, it counts as one that could be theirs.
pub proof fn true_owner_is_never_ruled_out(
  loss: Loss,
  stay: Stay,
  dropped: time.Date,
  notice: Notice,
) {
  require loss.stays.has(stay) and stay.arrived <= dropped <= stay.left
  require loss.last_had <= dropped <= notice.found_on
  require notice.kind == loss.kind and notice.campground_id == stay.campground_id
  claim could_be_theirs(loss, notice)
}

// A report's words, which are picked out once and not for each find. `pitches` has each stay's.
data Wording { title: List<Text>, pitches: List<Pitch> }

// Where a family stayed. One that has no site's number, such as "Cedar cabin", goes by its words.
type Pitch = numbered(Site) | named(List<Text>)

fn wording_of(loss: Loss) -> Wording {
  Wording { title: words.key_words(loss.title), pitches: loss.stays.map(it => pitch_of(it.site)) }
}

fn pitch_of(text: Str) -> Pitch {
  if sites.named_in(text) is some(site) { :numbered(site) } else { :named(site_words(text)) }
}

pub fn clues(loss: Loss, notice: Notice) -> Clues { clues_from(loss, wording_of(loss), notice) }

fn clues_from(loss: Loss, wording: Wording, notice: Notice) -> Clues {
  described = words.key_words(notice.description)

  // This runs for every pair of a report and a find, so the spot is only read in the ways needed.
  has_number = wording.pitches.any(it => it is :numbered(_))
  has_name = wording.pitches.any(it => it is :named(_))
  found_site = if has_number { sites.named_in(notice.place) } else { none }
  found_words: List<Text> = if has_name { site_words(notice.place) } else { [] }
  var last_left = loss.last_had, is_at_their_site = false
  for i, stay in loss.stays {
    if not could_leave(stay, loss.last_had, notice) { continue }
    last_left = max(last_left, stay.left)
    if is_same_site(wording.pitches[i], found_site, found_words) { is_at_their_site = true }
  }

  Clues {
    is_at_their_site,
    shared_words: wording.title.count(word => described.has(word)),
    days_after_leaving: Int(notice.found_on.day_number()) - last_left.day_number(),
  }
}

// The lowest comes first. Being at their site counts for as much as two words.
fn Clues.rank(self) -> (Int, Int) {
  points = @shared_words + if @is_at_their_site { 2 } else { 0 }
  (-points, max(0, @days_after_leaving))
}

fn is_same_site(theirs: Pitch, found_site: Site?, found_words: [Text]) -> Bool {
  match theirs {
    :numbered(site) => found_site is some(found) and site.is_same_as(found)
    :named(said) => not said.is_empty() and said.all(word => found_words.has(word))
  }
}

// Hyphens are dropped so that "Yurt A-2" is the same as "Yurt A2".
fn site_words(text: Str) -> List<Text> {
  said = spacing.split(text.replace("-", ""))
  said
    .filter(word => not word.is_little() or names_a_loop(word, said.get(word.at + 1)))
    .map(word => Text(words.singular(word.text)))
    .filter(word => not is_site(word))
}

// A is a little word in "under a table", but not in "Cabin A 2" or "loop A".
fn names_a_loop(word: Word, next: read Word?) -> Bool {
  if word.text.size > 1 { return false }
  after = next else return true
  after.parting is not :spacer or is_site(after.text) or after.text.to_int() is not none
}

fn is_site(word: Str) -> Bool { word is "site" | "campsite" }
