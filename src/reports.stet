// How a family reports a loss, corrects the report and closes it.
import calls { Edit }
import server/backend { Now, Tx, User }
import ./access
import ./claims
import ./dates
import ./report { Loss, Report }
import ./state { State }

const max_stays = 12

// Each report has its own short list, so without a limit one account could see every find at once.
const max_open_reports = 20

export query loss(user: User, db: State, id: Text) -> Loss { access.own_report(db, user, id).loss }

export mutation add(user: User, now: Now, edit db: State, edit tx: Tx, lost: Loss) -> Text {
  access.check_family(user)
  check_has_room(db, user)
  check_loss(db, lost, now)
  id = tx.new_id()
  db.reports.insert(id, Report { family_id: user.id, loss: lost })
  id
}

export mutation update(user: User, now: Now, edit db: State, id: Text, change: Edit<Loss>) -> Loss {
  saved = access.own_report(db, user, id)
  edited = change.over(saved.loss)
  check_loss(db, edited, now)
  db.reports.put(id, Report { ..saved, loss: edited })
  edited
}

export mutation close(user: User, edit db: State, id: Text) {
  db.reports.put(id, Report { ..access.own_report(db, user, id), is_closed: true })
  claims.withdraw_undecided(edit db, user, id)
}

export mutation reopen(user: User, edit db: State, id: Text) {
  saved = access.own_report(db, user, id)
  if not saved.is_closed { return }
  access.check_family(user)
  check_has_room(db, user)
  db.reports.put(id, Report { ..saved, is_closed: false })
}

fn check_has_room(db: State, user: User) {
  open_count = access.own_reports(db, user).count(((id, saved)) => access.is_looking(db, id, saved))
  if open_count >= max_open_reports {
    fail calls.invalid(
      "You're looking for {max_open_reports} things already. Close one of those reports first."
    )
  }
}

fn check_loss(db: State, lost: Loss, now: Moment) {
  dates.check_has_come(lost.last_had, now, "last_had")
  if not (1 <= lost.stays.size <= max_stays) {
    fail calls.invalid("List from 1 to {max_stays} places where you stayed.")
  }

  for i, stay in lost.stays {
    _ = access.campground(db, stay.campground_id)
    dates.check_has_come(stay.arrived, now, "stays[{i}].arrived")
    if stay.left < stay.arrived {
      fail calls.invalid("You can't have left before you arrived.", field: "stays[{i}].left")
    }
  }

  if lost.stays.all(stay => stay.left < lost.last_had) {
    fail calls.invalid(
      "That's after you left your last campground. Check the dates.",
      field: "last_had",
    )
  }
}
