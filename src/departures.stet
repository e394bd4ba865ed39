// The ways that a find leaves. Each is for a claim that decisions.stet has found to be approved,
// and needs one thing more:
// - `on_code` needs the pickup code.
// - `without_code` needs a head ranger, and the history says so.
// - `by_shipping` needs the family's request.
//
// An approval from before there were codes has none to give or skip, so any ranger hands it over.
import calls
import server/backend { Staff, Tx }
import ./access
import ./event { Happening }
import ./family_claim { ClaimKey }
import ./find { Find }
import ./giveaway
import ./history
import ./news
import ./shipment { Shipment }
import ./state { State }

pub fn on_code(edit db: State, edit tx: Tx, staff: Staff, key: ClaimKey, typed: Str) {
  (id, family_id) = key
  if access.present_approval(db, id) is some(approved)
      and not access.is_right_code(approved, typed) {
    fail calls.invalid("That isn't the pickup code.", field: "code")
  }

  send_home(edit db, edit tx, staff, key, event.handed_over(family_id))
}

pub fn without_code(edit db: State, edit tx: Tx, staff: Staff, key: ClaimKey) {
  (id, family_id) = key
  has_code = access.present_approval(db, id) is not none
  if has_code and not access.may_skip_code(staff) {
    fail calls.forbidden("Only a head ranger can hand it over without the pickup code.")
  }

  happening: Happening = if has_code {
    :handed_over_without_code(family_id)
  } else {
    event.handed_over(family_id)
  }

  send_home(edit db, edit tx, staff, key, happening)
}

pub fn by_shipping(edit db: State, edit tx: Tx, staff: Staff, key: ClaimKey, tracking: Str) {
  (id, family_id) = key
  asked = db.shipments.get(id) else fail calls.invalid("The family hasn't asked for shipping.")
  db.shipments.put(id, Shipment { ..asked, tracking: checked_tracking(db, staff, id, tracking) })
  send_home(edit db, edit tx, staff, key, :shipped(family_id))
}

fn checked_tracking(db: State, staff: Staff, find_id: Str, typed: Str) -> Text? {
  if typed.is_blank() { return none }
  number = shipment.tracking_number(typed) else fail calls.invalid(
    "Enter up to 40 letters and digits, at least half of them digits.",
    field: "tracking",
  )

  withheld = access.withheld(db, staff, find_id)
  if giveaway.given_away(withheld, shipment.readable_parts(number), "") is not none {
    fail calls.invalid(
      "The family will see this, and it gives away a withheld detail.",
      field: "tracking",
    )
  }

  number
}

fn send_home(edit db: State, edit tx: Tx, staff: Staff, key: ClaimKey, happening: Happening) {
  (id, family_id) = key
  db.finds.put(id, Find { ..access.find(db, staff, id), status: :returned(family_id) })
  if happening is not :shipped(_) { db.shipments.remove(id) }
  history.record(edit db, edit tx, id, happening)
  news.tell(edit tx, news.unlucky(db, staff, id), id)
}
