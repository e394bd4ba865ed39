// The short list of finds for one of a family's reports.
import server/backend { User }
import ./access
import ./find { Notice }
import ./matching { Clues }
import ./report { Loss, Report }
import ./state { State }

pub data Suggestion { key find_id: Text, notice: Notice, campground: Text, clues: Clues }

pub fn for_report(db: State, report_id: Str, saved: Report) -> List<Suggestion> {
  claim every shown in result { shown.notice.found_on >= saved.loss.last_had }
  claim is_best_list(db, report_id, saved, result)

  best = matching.short_list(saved.loss, access.candidates(db, report_id, saved))
  best.map(it => described(db, saved.loss, it.find_id, it.notice))
}

// What a short list has to be, in terms of the saved rows.
pub spec fn is_best_list(db: State, report_id: Str, saved: Report, shown: [Suggestion]) -> Bool {
  is_from_the_shelf = every it in shown {
    access.is_on_offer(db, report_id, saved, it.find_id)
      and db.finds.row(it.find_id)?.notice == it.notice
      and matching.could_be_theirs(saved.loss, it.notice)
  }

  has_no_repeats = every later in 0..shown.size {
    every earlier in 0..later { shown[earlier].find_id != shown[later].find_id }
  }

  is_in_order = every i in 1..shown.size {
    not matching.is_likelier(saved.loss, shown[i].notice, shown[i - 1].notice)
  }

  misses_none = every find_id: Text {
    if db.finds.row(find_id) is some(found)
        and access.is_on_offer(db, report_id, saved, find_id)
        and matching.could_be_theirs(saved.loss, found.notice) {
      shown.any(it => it.find_id == find_id)
        or (shown.size == 5 and every it in shown {
          not matching.is_likelier(saved.loss, found.notice, it.notice)
        })
    }
  }

  shown.size <= 5 and is_from_the_shelf and has_no_repeats and is_in_order and misses_none
}

fn described(db: State, loss: Loss, find_id: Str, notice: Notice) -> Suggestion {
  campground = access.known_campground(db, notice.campground_id).name
  Suggestion { find_id, notice, campground, clues: matching.clues(loss, notice) }
}

export query one(user: User, db: State, report_id: Text, find_id: Text) -> Suggestion {
  claim if succeeds {
    db.reports.row(report_id) is some(lost) and result.notice.found_on >= lost.loss.last_had
  }

  claim if succeeds { not db.was_ranger_since_posting(user.id, find_id) }

  saved = access.own_report(db, user, report_id)
  described(db, saved.loss, find_id, access.suggested_notice(db, report_id, saved, find_id))
}

// The family says that a find isn't theirs, which makes room for the next likeliest.
export mutation dismiss(user: User, edit db: State, report_id: Text, find_id: Text) {
  var saved = access.own_report(db, user, report_id)
  if saved.dismissed.has(find_id) { return }
  _ = access.suggested_notice(db, report_id, saved, find_id)
  saved.dismissed.push(find_id)
  db.reports.put(report_id, saved)
}

export mutation restore_dismissed(user: User, edit db: State, report_id: Text) {
  db.reports.put(report_id, Report { ..access.own_report(db, user, report_id), dismissed: [] })
}
