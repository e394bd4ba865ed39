// Which finds a family's trip could have left behind, and which of those are likeliest. It's given
// only what's public about each find.
import time
import ../share/words
import ./find { Notice }
import ./report { Loss, Stay }
import ./sites { Pitch, Spot }

const short_list_size = 5

pub data Candidate { find_id: Text, notice: Notice }

// Why a find may be theirs. `days_after_leaving` is 0 or less if it was found during their stay.
pub data Clues { is_at_their_site: Bool, shared_words: Int, days_after_leaving: Int }

// Returns the likeliest few of the candidates that could be theirs, best first.
pub fn short_list(loss: Loss, candidates: [Candidate]) -> List<Candidate> {
  claim every listed in result { listed.notice.found_on >= loss.last_had }
  claim every listed in result { candidates.has(listed) and listed.notice.kind == loss.kind }

  // Nobody is sent after something at a campground that they hadn't been to when it was found.
  claim every listed in result {
    any stay in loss.stays {
      stay.campground_id == listed.notice.campground_id and stay.arrived <= listed.notice.found_on
    }
  }

  // A find that could be theirs is left out only if the list is full.
  claim result.size == min(5, candidates.count(it => could_be_theirs(loss, it.notice)))

  claim every listed in result { could_be_theirs(loss, listed.notice) }
  claim if has_no_repeats(candidates) { has_no_repeats(result) }

  // The likeliest come first, and none is left out in favor of one that's less likely.
  claim every i in 1..result.size {
    not is_likelier(loss, result[i].notice, result[i - 1].notice)
  }

  claim every other in candidates {
    if could_be_theirs(loss, other.notice) and not result.has(other) {
      result.size == 5
        and every listed in result { not is_likelier(loss, other.notice, listed.notice) }
    }
  }

  var possible = candidates.filter(it => could_be_theirs(loss, it.notice))
  wording = wording_of(loss)
  possible.sort_by(it => clues_from(loss, wording, it.notice).rank())
  spec ranked = possible
  prove every later in 0..ranked.size {
    every earlier in 0..later {
      not is_likelier(loss, ranked[later].notice, ranked[earlier].notice)
    }
  }

  possible.truncate(short_list_size)

  possible
}

pub spec fn has_no_repeats(listed: [Candidate]) -> Bool {
  every later in 0..listed.size {
    every earlier in 0..later { listed[earlier].find_id != listed[later].find_id }
  }
}

// The order that NOTES.md gives.
pub spec fn is_likelier(loss: Loss, notice: Notice, other: Notice) -> Bool {
  (first, second) = (clues(loss, notice), clues(loss, other))
  lead = points_for(first) - points_for(second)
  lead > 0 or (lead == 0 and max(0, first.days_after_leaving) < second.days_after_leaving)
}

spec fn points_for(found: Clues) -> Int {
  if found.is_at_their_site { found.shared_words + 2 } else { found.shared_words }
}

pub fn could_be_theirs(loss: Loss, notice: Notice) -> Bool {
  notice.kind == loss.kind
    and notice.found_on >= loss.last_had
    and loss.stays.any(stay => could_leave(stay, loss.last_had, notice))
}

// They can't have left it at a campground if they still had it after leaving there.
fn could_leave(stay: Stay, last_had: time.Date, notice: Notice) -> Bool {
  stay.campground_id == notice.campground_id
    and stay.arrived <= notice.found_on
    and last_had <= stay.left
}

// The worst mistake would be to hide a family's own item from them. So if they dropped it on any
// day of any stay, and it was found there then or later, it counts as one that could be theirs.
pub proof fn true_owner_is_never_ruled_out(
  loss: Loss,
  stay: Stay,
  dropped: time.Date,
  notice: Notice,
) {
  require loss.stays.has(stay) and stay.arrived <= dropped <= stay.left
  require loss.last_had <= dropped <= notice.found_on
  require notice.kind == loss.kind and notice.campground_id == stay.campground_id
  claim could_be_theirs(loss, notice)
}

// A report's words, which are picked out once and not for each find. `pitches` has each stay's.
data Wording { title: List<Text>, pitches: List<Pitch> }

fn wording_of(loss: Loss) -> Wording {
  Wording { title: words.key_words(loss.title), pitches: loss.stays.map(it => Pitch.of(it.site)) }
}

pub fn clues(loss: Loss, notice: Notice) -> Clues { clues_from(loss, wording_of(loss), notice) }

fn clues_from(loss: Loss, wording: Wording, notice: Notice) -> Clues {
  described = words.key_words(notice.description)
  spot = Spot.of(notice.place, wording.pitches)
  var last_left = loss.last_had, is_at_their_site = false
  for i, stay in loss.stays {
    if not could_leave(stay, loss.last_had, notice) { continue }
    last_left = max(last_left, stay.left)
    if spot.is_at(wording.pitches[i]) { is_at_their_site = true }
  }

  Clues {
    is_at_their_site,
    shared_words: wording.title.count(word => described.has(word)),
    days_after_leaving: Int(notice.found_on.day_number()) - last_left.day_number(),
  }
}

// The lowest comes first. Being at their site counts for as much as two words.
fn Clues.rank(self) -> (Int, Int) {
  points = @shared_words + if @is_at_their_site { 2 } else { 0 }
  (-points, max(0, @days_after_leaving))
}
