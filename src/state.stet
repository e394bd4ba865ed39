// What the server saves, and the rules that it follows. Rows are held in memory, and each change is
// synced to a log on disk before the reply is sent.
import server/members
import server/private_rows { Private }
import server/saved_state
import server/store
import ../share/details { Details }
import ./approval { Approval, ApprovalIndexes }
import ./campground { Campground }
import ./event { Event }
import ./family_claim { Claim, ClaimIndexes, ClaimKey, Statement }
import ./find { Find, FindIndexes }
import ./report { Loss, Report, ReportIndexes }
import ./roles { Role }
import ./shipment { Shipment }

// A form shows the message that follows each `where`.
pub type UserName = Text
  where not it.is_blank() and it.char_count() <= 100, "Enter a name of up to 100 characters."

pub data Withheld { noted: Details }

pub type State {
  // By user id. Show these to others, and not email addresses.
  pub names: store.Table<Text, UserName> = store.Table(),
  pub campgrounds: store.Table<Text, Campground> = store.Table(),                         // by id
  pub finds: store.Table<Text, Find, store.InMemory, FindIndexes> = store.Table(),        // by id
  pub withheld: store.Table<Text, Private<Withheld>> = store.Table(),                     // by find
  pub reports: store.Table<Text, Report, store.InMemory, ReportIndexes> = store.Table(),  // by id
  pub claims: store.Table<ClaimKey, Claim, store.InMemory, ClaimIndexes> = store.Table(),
  pub statements: store.Table<ClaimKey, Private<Statement>> = store.Table(),
  pub events: store.Table<(Text, Text), Event> = store.Table(),  // by find and id

  // These two are by find.
  pub approvals: store.Table<Text, Approval, store.InMemory, ApprovalIndexes> = store.Table(),
  pub shipments: store.Table<Text, Shipment> = store.Table(),

  // By user id, an id that was made when they last stopped being a ranger.
  pub former_rangers: store.Table<Text, Text> = store.Table(),
}

pub State is store.Tables

// Ids sort in the order that they were made, even if the clock is set back, which times don't.
pub fn State.was_ranger_since_posting(self, user_id: Str, find_id: Str) -> Bool {
  @former_rangers.get(user_id) is some(stopped) and find_id < stopped
}

// Withheld details belong to the rangers as a group. Only `access.withheld` can read them back.
pub fn for_rangers(noted: Details) -> Private<Withheld> { Private("rangers", Withheld { noted }) }

fn differs_only_in_trip(
  earlier: Private<Statement>,
  later: Private<Statement>,
  loss: Loss,
) -> Bool {
  reader = private_rows.read_as(earlier.owner)
  earlier.read(reader) is some(said) and later.read(reader) == Statement { ..said, loss }
}

pub const database = saved_state.Database<State>.new()

// Users sign in with an email address that they've shown is theirs. Their session is in a cookie.
pub const store_options: saved_state.Options = saved_state.Options {
  members: members.Options {
    token_transport: :cookie,
    names: :confirmed_emails,
    // This lets one head ranger remove another who has left.
    top_role: Role.head_ranger.rank(),
  },
}

pub State is saved_state.Stored {
  keeps_members = true
  keeps_jobs = true
  staff_role = Role.ranger.rank()  // The lowest rank for an export that takes `Staff`.

  // This runs after every change, whichever mutation, job or sign-up made it. If a rule is broken,
  // nothing is saved. `stet prove` shows that no change can break one.
  fn rules(before: State, after: State, edit tx: saved_state.Tx) {
    // A new table won't compile until it's listed here.
    State {
      names,
      campgrounds,
      finds,
      withheld,
      reports,
      claims,
      statements,
      events,
      approvals,
      shipments,
      former_rangers,
    } = after

    only_own_name = names.all_changes(before.names, (member_id, _, _) => member_id == tx.user_id)
    tx.guard_rule(
      "only a ranger can set someone else's name",
      only_own_name or roles.is_ranger(tx.role),
    )

    campgrounds_stay = campgrounds.all_changes(before.campgrounds, (_, _, campground) => {
      campground is not none and roles.is_head_ranger(tx.role)
    })

    kept_campgrounds =
      tx.keeps_rule("only a head ranger changes campgrounds, and none is removed", campgrounds_stay)
    proved require kept_campgrounds

    is_ranger = roles.is_ranger(tx.role)
    only_rangers = finds.all_changes(before.finds, (_, _, _) => is_ranger)
      and withheld.all_changes(before.withheld, (_, _, _) => is_ranger)
    kept_rangers = tx.keeps_rule("only rangers change finds and withheld details", only_rangers)
    proved require kept_rangers

    one_family = finds.all_changes(before.finds, (_, old_find, new_find) => {
      new_find is some(changed) and find.may_follow(old_find?.status else :held, changed.status)
    })

    kept_one_family = tx.keeps_rule("each find goes to at most one claimant", one_family)
    proved require kept_one_family

    was_claimed = finds.all_changes(before.finds, (id, old_find, new_find) => {
      some(:promised(to)) = new_find?.status else return true
      old_find?.status == new_find?.status
        or (to != tx.user_id and claims.get((id, to))?.standing == :open)
    })

    kept_promises = tx.keeps_rule(
      "a find is only promised for an open claim that isn't the ranger's own",
      was_claimed,
    )
    proved require kept_promises

    will_be_collected = finds.all_changes(before.finds, (id, old_find, new_find) => {
      some(:promised(to)) = new_find?.status else return true
      if old_find?.status == new_find?.status { return true }
      sent = claims.get((id, to)) else return false
      reports.get(sent.report_id)?.is_closed == false and tx.members.get(to)?.disabled != true
    })

    kept_pauses = tx.keeps_rule(
      "a claim is never approved while its report is closed or its account is disabled",
      will_be_collected,
    )
    proved require kept_pauses

    has_own_terms = finds.all_changes(before.finds, (id, old_find, new_find) => {
      some(:promised(to)) = new_find?.status else return true
      if old_find?.status == new_find?.status { return true }
      terms = approvals.get(id) else return false
      terms.code.owner == to and terms.collect_by == approval.deadline_after(tx.now)
    })

    kept_terms =
      tx.keeps_rule("each approval gives its family a code and a deadline", has_own_terms)
    proved require kept_terms

    terms_are_fixed = approvals.all_changes(before.approvals, (id, earlier, later) => {
      terms = later else return false
      (earlier?.code == terms.code and earlier?.collect_by == terms.collect_by)
        or (before.finds.get(id)?.status == :held and finds.get(id)?.status is some(:promised(_)))
    })

    kept_fixed = tx.keeps_rule("only a new approval changes a code or a deadline", terms_are_fixed)
    proved require kept_fixed

    address_is_theirs = shipments.all_changes(before.shipments, (id, earlier, later) => {
      some(:promised(to)) = before.finds.get(id)?.status else return false
      match finds.get(id)?.status {
        some(:promised(_)) => to == tx.user_id and (later is none or later?.destination.owner == to)
        some(:returned(_)) => later is none or later?.destination == earlier?.destination
        else => later is none
      }
    })

    kept_addresses = tx.keeps_rule(
      "only the approved family gives, changes or cancels an address, and only until the find leaves",
      address_is_theirs,
    )
    proved require kept_addresses

    requests_end = finds.all_changes(before.finds, (id, old_find, new_find) => {
      some(:promised(_)) = old_find?.status else return true
      new_find?.status is some(:promised(_) | :returned(_)) or not shipments.has(id)
    })

    kept_requests =
      tx.keeps_rule("a request for shipping ends with an undo or a release", requests_end)
    proved require kept_requests

    only_own_reports = reports.all_old_rows(before.reports, row => row.family_id == tx.user_id)
      and reports.all_new_values(before.reports, row => row.family_id, id => id == tx.user_id)
    kept_reports = tx.keeps_rule("only a family changes its own reports", only_own_reports)
    proved require kept_reports

    only_own_claims = claims.all_changes(before.claims, (key, old_claim, new_claim) => {
      is_own = key.1 == tx.user_id
      match (old_claim?.standing, new_claim?.standing) {
        (_, none) => false
        (some(:declined | :not_collected), _) | (_, some(:declined | :not_collected)) => is_ranger
        else => is_own
      }
    })

    kept_claims = tx.keeps_rule(
      "only its family sends or withdraws a claim, and only a ranger declines one",
      only_own_claims,
    )
    proved require kept_claims

    was_overdue = claims.all_changes(before.claims, (key, old_claim, new_claim) => {
      if new_claim?.standing != :not_collected or old_claim?.standing == :not_collected {
        return true
      }

      terms = before.approvals.get(key.0) else return false
      before.finds.get(key.0)?.status == :promised(key.1)
        and not before.shipments.has(key.0)
        and approval.has_ended_everywhere(terms.collect_by, tx.now)
    })

    kept_deadlines = tx.keeps_rule("a find is never released unless it's overdue", was_overdue)
    proved require kept_deadlines

    only_families = reports.all_new_values(before.reports, row => row.family_id, _ => not is_ranger)
      and claims.all_new_values(before.claims, row => row.report_id, _ => not is_ranger)
    kept_families = tx.keeps_rule("a ranger can't report a loss or claim a find", only_families)
    proved require kept_families

    answers_are_unaided = statements.all_changes(before.statements, (key, old_said, _) => {
      old_said is not none or not (is_ranger or after.was_ranger_since_posting(key.1, key.0))
    })

    kept_unaided = tx.keeps_rule(
      "nobody gives answers for a find whose details they could have seen",
      answers_are_unaided,
    )
    proved require kept_unaided

    departures_stay = former_rangers.all_changes(before.former_rangers, (_, _, stopped) => {
      stopped is not none and is_ranger
    })

    kept_departures =
      tx.keeps_rule("only a ranger records who was one, and that's never removed", departures_stay)
    proved require kept_departures

    could_be_theirs = claims.all_changes(before.claims, (key, old_claim, new_claim) => {
      sent = new_claim else return true
      if old_claim?.report_id == sent.report_id { return true }
      lost = reports.get(sent.report_id) else return false
      found = finds.get(key.0) else return false
      lost.family_id == key.1 and found.notice.found_on >= lost.loss.last_had
    })

    kept_fit = tx.keeps_rule(
      "a claim is for one's own report, and a find that isn't too early for it",
      could_be_theirs,
    )
    proved require kept_fit

    only_withdrawn_move = claims.all_changes(before.claims, (key, old_claim, new_claim) => {
      (some(earlier), some(later)) = (old_claim, new_claim) else return true
      earlier.report_id == later.report_id
        or (earlier.standing is :withdrawn and finds.get(key.0)?.status == :held)
    })

    kept_places = tx.keeps_rule(
      "a claim only moves if it's withdrawn, and the find is on the shelf",
      only_withdrawn_move,
    )
    proved require kept_places

    approval_stands = claims.all_changes(before.claims, (key, old_claim, new_claim) => {
      some(:promised(to) | :returned(to)) = finds.get(key.0)?.status else return true
      to != key.1 or new_claim?.standing == :open or new_claim?.standing == old_claim?.standing
    })

    kept_approvals = tx.keeps_rule("an approved claim isn't withdrawn or declined", approval_stands)
    proved require kept_approvals

    answers_are_own = statements.all_changes(before.statements, (key, _, said) => {
      said is none or (key.1 == tx.user_id and said?.owner == tx.user_id)
    })

    kept_owners = tx.keeps_rule("answers belong to the family that gave them", answers_are_own)
    proved require kept_owners

    answers_are_fixed = statements.all_changes(before.statements, (key, old_said, new_said) => {
      earlier = old_said else return true
      (some(later), some(moved)) = (new_said, claims.get(key)) else return false
      lost = reports.get(moved.report_id) else return false
      before.claims.get(key)?.report_id != moved.report_id
        and differs_only_in_trip(earlier, later, lost.loss)
    })

    kept_answers = tx.keeps_rule(
      "nobody changes a claim's answers, and its trip only changes when it moves",
      answers_are_fixed,
    )
    proved require kept_answers

    history_is_true = events.all_old_rows(before.events, _ => false)
      and events.all_new_values(before.events, row => row.ranger_id, id => id == tx.user_id)
    kept_history =
      tx.keeps_rule("a find's history is only added to, in one's own name", history_is_true)
    proved require kept_history
  }
}
