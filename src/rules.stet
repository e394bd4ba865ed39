// The rules that every change to the saved rows has to keep, by subject. `State.rules` runs them
// all, and state.tests breaks each on purpose.
//
// `keeps_rule` tests a rule as the server runs, and the line after it has `stet prove` show that no
// change can break it.
import server/private_rows { Private }
import server/saved_state { Tx }
import ./approval
import ./family_claim { Statement }
import ./find { Find }
import ./report { Loss }
import ./roles
import ./state { State }

pub fn for_people_and_places(before: State, after: State, edit tx: Tx) {
  is_ranger = roles.is_ranger(tx.role)
  tx.guard_rule(
    "only a ranger can set someone else's name",
    after.names.all_changes(before.names, (member_id, _, _) => member_id == tx.user_id)
      or is_ranger,
  )

  var kept = tx.keeps_rule(
    "only a ranger records who was one, and that's never removed",
    after.former_rangers.all_changes(before.former_rangers, (_, _, stopped) => {
      stopped is not none and is_ranger
    }),
  )
  proved require kept

  kept = tx.keeps_rule(
    "only a head ranger changes campgrounds, and none is removed",
    after.campgrounds.all_changes(before.campgrounds, (_, _, campground) => {
      campground is not none and roles.is_head_ranger(tx.role)
    }),
  )
  proved require kept
}

pub fn for_finds(before: State, after: State, edit tx: Tx) {
  State { finds, withheld, events, .. } = after
  is_ranger = roles.is_ranger(tx.role)
  var kept = tx.keeps_rule(
    "only rangers change finds and withheld details",
    finds.all_changes(before.finds, (_, _, _) => is_ranger)
      and withheld.all_changes(before.withheld, (_, _, _) => is_ranger),
  )
  proved require kept

  kept = tx.keeps_rule(
    "each find goes to at most one claimant",
    finds.all_changes(before.finds, (_, old_find, new_find) => {
      new_find is some(changed) and find.may_follow(old_find?.status else :held, changed.status)
    }),
  )
  proved require kept

  kept = tx.keeps_rule(
    "a find's history is only added to, in one's own name",
    events.all_old_rows(before.events, _ => false)
      and events.all_new_values(before.events, row => row.ranger_id, id => id == tx.user_id),
  )
  proved require kept
}

pub fn for_reports(before: State, after: State, edit tx: Tx) {
  State { reports, claims, .. } = after
  var kept = tx.keeps_rule(
    "only a family changes its own reports",
    reports.all_old_rows(before.reports, row => row.family_id == tx.user_id)
      and reports.all_new_values(before.reports, row => row.family_id, id => id == tx.user_id),
  )
  proved require kept

  is_ranger = roles.is_ranger(tx.role)
  kept = tx.keeps_rule(
    "a ranger can't report a loss or claim a find",
    reports.all_new_values(before.reports, row => row.family_id, _ => not is_ranger)
      and claims.all_new_values(before.claims, row => row.report_id, _ => not is_ranger),
  )
  proved require kept
}

pub fn for_claims(before: State, after: State, edit tx: Tx) {
  State { claims, finds, reports, .. } = after
  var kept = tx.keeps_rule(
    "only its family sends or withdraws a claim, and only a ranger declines one",
    claims.all_changes(before.claims, (key, old_claim, new_claim) => {
      match (old_claim?.standing, new_claim?.standing) {
        (_, none) => false
        (some(:declined | :not_collected), _) | (_, some(:declined | :not_collected)) =>
          roles.is_ranger(tx.role)
        else => key.1 == tx.user_id
      }
    }),
  )
  proved require kept

  kept = tx.keeps_rule(
    "a claim is for one's own report, and a find that isn't too early for it",
    claims.all_changes(before.claims, (key, old_claim, new_claim) => {
      sent = new_claim else return true
      if old_claim?.report_id == sent.report_id { return true }
      lost = reports.get(sent.report_id) else return false
      found = finds.get(key.0) else return false
      lost.family_id == key.1 and found.notice.found_on >= lost.loss.last_had
    }),
  )
  proved require kept

  kept = tx.keeps_rule(
    "a claim only moves if it's withdrawn, and the find is on the shelf",
    claims.all_changes(before.claims, (key, old_claim, new_claim) => {
      (some(earlier), some(later)) = (old_claim, new_claim) else return true
      earlier.report_id == later.report_id
        or (earlier.standing is :withdrawn and finds.get(key.0)?.status == :held)
    }),
  )
  proved require kept

  kept = tx.keeps_rule(
    "an approved claim isn't withdrawn or declined",
    claims.all_changes(before.claims, (key, old_claim, new_claim) => {
      some(:promised(to) | :returned(to)) = finds.get(key.0)?.status else return true
      to != key.1 or new_claim?.standing == :open or new_claim?.standing == old_claim?.standing
    }),
  )
  proved require kept
}

pub fn for_answers(before: State, after: State, edit tx: Tx) {
  State { statements, claims, reports, .. } = after
  var kept = tx.keeps_rule(
    "answers belong to the family that gave them",
    statements.all_changes(before.statements, (key, _, said) => {
      said is none or (key.1 == tx.user_id and said?.owner == tx.user_id)
    }),
  )
  proved require kept

  kept = tx.keeps_rule(
    "nobody gives answers for a find whose details they could have seen",
    statements.all_changes(before.statements, (key, old_said, _) => {
      old_said is not none
        or not (roles.is_ranger(tx.role) or after.was_ranger_since_posting(key.1, key.0))
    }),
  )
  proved require kept

  kept = tx.keeps_rule(
    "nobody changes a claim's answers, and its trip only changes when it moves",
    statements.all_changes(before.statements, (key, old_said, new_said) => {
      earlier = old_said else return true
      (some(later), some(moved)) = (new_said, claims.get(key)) else return false
      lost = reports.get(moved.report_id) else return false
      before.claims.get(key)?.report_id != moved.report_id
        and differs_only_in_trip(earlier, later, lost.loss)
    }),
  )
  proved require kept
}

fn differs_only_in_trip(
  earlier: Private<Statement>,
  later: Private<Statement>,
  loss: Loss,
) -> Bool {
  reader = private_rows.read_as(earlier.owner)
  earlier.read(reader) is some(said) and later.read(reader) == Statement { ..said, loss }
}

pub fn for_approvals(before: State, after: State, edit tx: Tx) {
  State { finds, claims, reports, approvals, .. } = after
  var kept = tx.keeps_rule(
    "a find is only promised for an open claim that isn't the ranger's own",
    all_new_promises(before, after, (id, to) => {
      to != tx.user_id and claims.get((id, to))?.standing == :open
    }),
  )
  proved require kept

  kept = tx.keeps_rule(
    "a claim is never approved while its report is closed or its account is disabled",
    all_new_promises(before, after, (id, to) => {
      sent = claims.get((id, to)) else return false
      reports.get(sent.report_id)?.is_closed == false and tx.members.get(to)?.disabled != true
    }),
  )
  proved require kept

  kept = tx.keeps_rule(
    "each approval gives its family a code and a deadline",
    all_new_promises(before, after, (id, to) => {
      terms = approvals.get(id) else return false
      terms.code.owner == to and terms.collect_by == approval.deadline_after(tx.now)
    }),
  )
  proved require kept

  kept = tx.keeps_rule(
    "only a new approval changes a code or a deadline",
    approvals.all_changes(before.approvals, (id, earlier, later) => {
      terms = later else return false
      (earlier?.code == terms.code and earlier?.collect_by == terms.collect_by)
        or (before.finds.get(id)?.status == :held and finds.get(id)?.status is some(:promised(_)))
    }),
  )
  proved require kept

  kept = tx.keeps_rule(
    "a find is never released unless it's overdue",
    claims.all_changes(before.claims, (key, old_claim, new_claim) => {
      if new_claim?.standing != :not_collected or old_claim?.standing == :not_collected {
        return true
      }

      terms = before.approvals.get(key.0) else return false
      before.finds.get(key.0)?.status == :promised(key.1)
        and not before.shipments.has(key.0)
        and approval.has_ended_everywhere(terms.collect_by, tx.now)
    }),
  )
  proved require kept
}

// Tests each find that has just been promised. `holds` is given its id and the family's.
fn all_new_promises(before: State, after: State, holds: fn(Text, Text) -> Bool) -> Bool {
  after.finds.all_changes(before.finds, (id, old_find, new_find) => {
    some(:promised(to)) = new_find?.status else return true
    old_find?.status == new_find?.status or holds(id, to)
  })
}

pub fn for_shipping(before: State, after: State, edit tx: Tx) {
  State { shipments, finds, .. } = after
  var kept = tx.keeps_rule(
    "only the approved family gives, changes or cancels an address, and only until the find leaves",
    shipments.all_changes(before.shipments, (id, earlier, later) => {
      some(:promised(to)) = before.finds.get(id)?.status else return false
      match finds.get(id)?.status {
        some(:promised(_)) => to == tx.user_id and (later is none or later?.destination.owner == to)
        some(:returned(_)) => later is none or later?.destination == earlier?.destination
        else => later is none
      }
    }),
  )
  proved require kept

  kept = tx.keeps_rule(
    "a request for shipping ends with an undo or a release",
    finds.all_changes(before.finds, (id, old_find, new_find) => {
      some(:promised(_)) = old_find?.status else return true
      new_find?.status is some(:promised(_) | :returned(_)) or not shipments.has(id)
    }),
  )
  proved require kept
}
