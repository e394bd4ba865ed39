// These tests break each rule in `State.rules` on purpose. The mutations never do, so nothing else
// would notice if a rule were weakened or removed.

import time
import ./park { feb, lost_toy, march, rabbit_details, toy_at }

const pine_flat = Campground { name: "Pine Flat", pickup: "The kiosk" }
const ritas_post = Event { at: Moment.epoch(), ranger_id: "rita", happening: :posted }

fn report_by(family_id: Str) -> Report { Report { family_id, loss: lost_toy("pine") } }

fn set_claim(edit current: State, family_id: Str, standing: family_claim.Standing) {
  current.claims.put(("toy", family_id), Claim {
    report_id: "{family_id}s",
    sent_at: Moment.epoch(),
    standing,
  })
}

fn anns_answers(answers: Details) -> Private<Statement> {
  Private("ann", Statement { answers, loss: lost_toy("pine"), email: "ann@example.com" })
}

fn set_status(edit current: State, status: find.Status) {
  current.finds.put("toy", Find { notice: toy_at("pine").notice, status })
  if status is :promised(to) { current.approvals.put("toy", approval_for(to)) }
}

fn approval_for(family_id: Str, number: u8 = 1) -> Approval {
  code = Private(family_id, approval.Code { number })
  Approval { code, collect_by: time.date(Moment.epoch() + 14 * 24h) }
}

// Returns whether the rules let `user_id` make this edit.
fn is_allowed(
  user_id: Str,
  role: Int = 0,
  status: find.Status = :held,
  standing: family_claim.Standing = :open,
  now: Moment = Moment.epoch(),
  request: Shipment? = none,
  make_edit: fn(edit State),
) -> Bool {
  var before = State {}
  before.campgrounds.insert("pine", pine_flat)
  before.reports.insert("anns", report_by("ann"))
  before.reports.insert("dis", report_by("di"))
  set_status(edit before, status)
  set_claim(edit before, "ann", standing)
  set_claim(edit before, "cy", :declined)
  before.reports.insert("anns other", Report { family_id: "ann", loss: lost_toy("lake") })
  before.statements.insert(("toy", "ann"), anns_answers(rabbit_details))
  before.events.insert(("toy", "1"), ritas_post)
  if request is some(asked) { before.shipments.insert("toy", asked) }
  before.former_rangers.insert("rex", "toy2")
  var after = copy before, tx = saved_state.fake_tx(user_id, now, role)
  make_edit(edit after)
  saved_state.run_rules(before, after, edit tx)
  tx.broken_rule is none  // It's an Error, whose text() is the rule's message, or else its name.
}

test "only a ranger can set someone else's name" {
  expect is_allowed("ann", current => current.names.put("ann", "Ann"))
  expect not is_allowed("bo", current => current.names.put("ann", "Ann"))
  expect is_allowed("bo", Role.ranger.rank(), current => current.names.put("ann", "Ann"))
}

test "only a head ranger changes campgrounds, and none is removed" {
  head = Role.head_ranger.rank()
  expect is_allowed("hal", head, current => current.campgrounds.put("lake", pine_flat))
  expect not is_allowed("rita", each(0, 1), current => current.campgrounds.put("lake", pine_flat))
  expect not is_allowed("hal", head, current => current.campgrounds.remove("pine"))
}

test "only rangers change finds and withheld details" {
  role = each(0, 1)
  toy = Find { notice: toy_at("pine").notice }
  expect is_allowed("bo", role, current => current.finds.put("new", toy)) == (role == 1)
  expect is_allowed("bo", role, current => current.withheld.put("new", for_rangers(rabbit_details)))
    == (role == 1)
}

test "only a family changes its own reports" {
  expect is_allowed("bo", current => current.reports.put("new", report_by("bo")))
  expect not is_allowed("bo", current => current.reports.put("new", report_by("ann")))
  expect not is_allowed("bo", current => current.reports.put("anns", report_by("bo")))
  expect not is_allowed("bo", each(0, 5), current => current.reports.remove("anns"))
}

test "only its family sends or withdraws a claim, and only a ranger declines one" {
  expect is_allowed("di", current => set_claim(edit current, "di", :open))
  expect not is_allowed("bo", current => set_claim(edit current, "di", :open))
  expect not is_allowed("rita", 1, current => set_claim(edit current, "di", :open))
  expect is_allowed("ann", current => set_claim(edit current, "ann", :withdrawn))
  expect not is_allowed(
    "di",
    current => set_claim(edit current, "ann", each(:withdrawn, :declined)),
  )
  expect is_allowed("rita", 1, current => set_claim(edit current, "ann", :declined))
  expect not is_allowed("cy", current => set_claim(edit current, "cy", :open))
  expect not is_allowed("ann", current => current.claims.remove(("toy", "ann")))
}

test "nobody changes a claim's answers" {
  second_guess = anns_answers(Details { color: "Pink" })
  expect not is_allowed(
    "ann",
    each(0, 5),
    current => current.statements.put(("toy", "ann"), second_guess),
  )
  expect not is_allowed("ann", current => current.statements.remove(("toy", "ann")))
}

fn move_anns_claim(edit current: State, answers: Details = rabbit_details, place: Str = "lake") {
  current.claims.put(("toy", "ann"), Claim { report_id: "anns other", sent_at: Moment.epoch() })
  said = Statement { answers, loss: lost_toy(place), email: "ann@example.com" }
  current.statements.put(("toy", "ann"), Private("ann", said))
}

test "a claim only moves if it's withdrawn, and the find is on the shelf" {
  status: find.Status = each(:held, :retired, :promised("di"))
  standing = each(family_claim.Standing.all)
  expect is_allowed("ann", 0, status, standing, current => move_anns_claim(edit current))
    == (status is :held and standing is :withdrawn)
}

test "a move keeps the answers, and only a move changes the trip, to that of the new report" {
  expect not is_allowed("ann", standing: :withdrawn, current => {
    move_anns_claim(edit current, answers: Details { color: "Pink" })
  })

  expect not is_allowed("ann", standing: :withdrawn, current => {
    move_anns_claim(edit current, place: "elsewhere")
  })

  expect not is_allowed("ann", current => {
    move_anns_claim(edit current)
    set_claim(edit current, "ann", :open)
    current.reports.put("anns", Report { family_id: "ann", loss: lost_toy("lake") })
  })
}

test "a find's history is only added to, in one's own name" {
  expect is_allowed("rita", 1, current => current.events.put(("toy", "2"), ritas_post))
  expect not is_allowed("hal", 5, current => current.events.put(("toy", "2"), ritas_post))
  expect not is_allowed("rita", 1, current => current.events.remove(("toy", "1")))
}

test "each find goes to at most one claimant" {
  expect is_allowed(
    "rita",
    1,
    :promised("di"),
    current => set_status(edit current, :returned("di")),
  )
  expect not is_allowed(
    "rita",
    1,
    :promised("di"),
    current => set_status(edit current, each(:promised("ann"), :returned("ann"))),
  )
  expect not is_allowed("rita", 1, :returned("di"), current => set_status(edit current, :held))
  expect not is_allowed("rita", 1, current => set_status(edit current, :returned("ann")))
  expect not is_allowed("rita", 1, current => current.finds.remove("toy"))
}

test "a find is only promised for an open claim that isn't the ranger's own" {
  expect is_allowed("rita", 1, current => set_status(edit current, :promised("ann")))
  expect not is_allowed("ann", 1, current => set_status(edit current, :promised("ann")))
  expect not is_allowed("rita", 1, current => set_status(edit current, :promised(each("cy", "di"))))
}

test "a claim is never approved while its report is closed or its account is disabled" {
  (is_closed, is_disabled) = (each(true, false), each(true, false))
  var before = State {}, tx = saved_state.fake_tx("rita", Moment.epoch(), 1)
  id = copy members.add_account(edit tx, "ann@example.com", members.no_password(), database).id
  if is_disabled {
    members.disable(edit tx, id, members.allowed_by_app(), database)
  }

  before.reports.insert("{id}s", Report { ..report_by(id), is_closed })
  set_claim(edit before, id, :open)
  set_status(edit before, :held)
  var after = copy before
  set_status(edit after, :promised(id))
  saved_state.run_rules(before, after, edit tx)
  expect (tx.broken_rule is none) == not (is_closed or is_disabled)
}

test "each approval gives its family a code and a deadline" {
  expect not is_allowed("rita", 1, current => {
    set_status(edit current, :promised("ann"))
    match each(0..3) {
      0 => current.approvals.remove("toy")
      1 => current.approvals.put("toy", approval_for("cy"))
      else => current.approvals.put("toy", Approval { ..approval_for("ann"), collect_by: feb(1) })
    }
  })
}

test "only a new approval changes a code or a deadline" {
  status: find.Status = each(:held, :promised("ann"))
  changed =
    each(approval_for("ann", number: 2), Approval { ..approval_for("ann"), collect_by: feb(1) })
  expect not is_allowed("hal", 5, status, current => current.approvals.put("toy", changed))
  expect not is_allowed("hal", 5, :promised("ann"), current => current.approvals.remove("toy"))
}

fn shipment_to(address: shipment.Address, family_id: Str = "ann") -> Shipment {
  destination = Private(family_id, shipment.Destination { address })
  Shipment { request_id: "1", revision: "1", destination }
}

test "only the approved family gives, changes or cancels an address" {
  (user_id, role) = each(("ann", 0), ("cy", 0), ("hal", 5))
  (status, elm): (find.Status, Shipment) = (:promised("ann"), shipment_to("Elm St"))
  oak = shipment_to("Oak Ave", family_id: each("ann", "cy"))
  expect is_allowed(user_id, role, status, request: each(none, some(elm)), current => {
    current.shipments.put("toy", oak)
  }) == (user_id == "ann" and oak.destination.owner == "ann")

  expect is_allowed(user_id, role, status, request: elm, current => current.shipments.remove("toy"))
    == (user_id == "ann")
}

test "a find is only shipped to the address that the family last gave" {
  request = each(none, some(shipment_to("Elm St")), some(shipment_to("Oak Ave")))
  shipped = Shipment { ..shipment_to("Elm St"), tracking: "1Z99" }
  expect is_allowed("rita", 1, :promised("ann"), request: request, current => {
    set_status(edit current, :returned("ann"))
    current.shipments.put("toy", shipped)
  }) == (request == shipment_to("Elm St"))

  expect not is_allowed("ann", 0, :returned("ann"), request: shipped, current => {
    current.shipments.remove("toy")
  })
}

test "there's no request without an approval" {
  (status, elm): (find.Status, Shipment) = (each(:held, :returned("ann")), shipment_to("Elm St"))
  expect not is_allowed("ann", 0, status, current => current.shipments.put("toy", elm))
  expect not is_allowed("rita", 1, :promised("ann"), request: elm, current => {
    set_status(edit current, :held)
  })
}

fn release_anns_find(edit current: State) {
  current.shipments.remove("toy")
  set_status(edit current, :held)
  set_claim(edit current, "ann", :not_collected)
}

// It was approved on January 1, so the last day is the 15th.
const noon_on_the_16th = Moment.epoch() + 15 * 24h + 12h

test "a find is never released unless it's overdue" {
  status: find.Status = each(:promised("ann"), :promised("di"), :held)
  now = each(noon_on_the_16th, noon_on_the_16th - 1ms)
  request = each(none, some(shipment_to("Elm St")))
  expect is_allowed(
    "rita",
    1,
    status,
    now: now,
    request: request,
    current => release_anns_find(edit current),
  ) == (status == :promised("ann") and now == noon_on_the_16th and request is none)
}

test "only a ranger reopens a claim that wasn't collected" {
  role = each(0, 1)
  expect is_allowed(
    if role == 0 { "ann" } else { "rita" },
    role,
    :held,
    :not_collected,
    current => { set_claim(edit current, "ann", :open) },
  ) == (role == 1)
}

test "a ranger can't report a loss or claim a find" {
  role = each(0, 1, 5)
  expect is_allowed("di", role, current => current.reports.put("new", report_by("di")))
    == (role == 0)
  expect is_allowed("di", role, current => set_claim(edit current, "di", :open)) == (role == 0)
}

test "a claim is for one's own report, and a find that isn't too early for it" {
  borrowed = Claim { report_id: each("anns", "missing"), sent_at: Moment.epoch() }
  expect not is_allowed("di", current => current.claims.put(("toy", "di"), borrowed))
  for (last_had, is_in_time) in [(feb(28), true), (march(1), false)] {
    lost = Report { family_id: "di", loss: report.Loss { ..lost_toy("pine"), last_had } }
    expect is_in_time == is_allowed("di", current => {
      current.reports.put("dis", lost)
      set_claim(edit current, "di", :open)
    })
  }
}

test "an approved claim isn't withdrawn or declined" {
  status: find.Status = each(:promised("ann"), :returned("ann"))
  expect not is_allowed("ann", 0, status, current => set_claim(edit current, "ann", :withdrawn))
  expect not is_allowed("rita", 1, status, current => set_claim(edit current, "ann", :declined))
  expect is_allowed(
    "ann",
    0,
    :promised("di"),
    current => set_claim(edit current, "ann", :withdrawn),
  )
}

test "answers belong to the family that gave them" {
  said = anns_answers(rabbit_details)
  expect is_allowed("ann", current => current.statements.put(("kite", "ann"), said))
  expect not is_allowed(each("ann", "di"), current => current.statements.put(("toy", "di"), said))
}

test "nobody gives answers for a find whose details they could have seen" {
  said = Private("rex", Statement { answers: rabbit_details, loss: lost_toy("pine"), email: "" })
  expect not is_allowed("rex", current => current.statements.put(("toy", "rex"), said))
  role = each(0, 1)
  expect is_allowed("rex", role, current => current.statements.put(("toy3", "rex"), said))
    == (role == 0)
}

test "only a ranger records who was one, and that's never removed" {
  expect is_allowed("hal", 5, current => current.former_rangers.put("rex", "toy4"))
  expect not is_allowed("rex", current => current.former_rangers.put("rex", "kite"))
  expect not is_allowed("hal", 5, current => current.former_rangers.remove("rex"))
}
