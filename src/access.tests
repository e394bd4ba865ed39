import calls { Edit, Seen }
import server/access_test { Customer }
import server/scenarios { TestClient, anonymous }
import server/two_worlds
import ../share/details { Details }
import ../share/kinds { Kind }
import ./account { joined, signed_in }
import ./campground { Campground }
import ./main { play }
import ./park { Family, Park, code_shown, lost_toy, open_park, toy_at }
import ./people { invited }
import ./campgrounds
import ./cases
import ./decisions
import ./event { Ruling }
import ./shipping

// This fails if a user can see or change what's another's, or use what's only for staff. It finds
// each export by itself. What's meant to be shared is listed here.
test "each route keeps users apart" with scenarios {
  set_time_limit(5m)
  access_test.run(play, set_up_users, [
    :shared("/_calls/account/join"),
    :shared("/_calls/reset/*"),
    :shared("/_calls/campgrounds/list"),
    :shared_input("/_calls/reports/*", "campground_id"),
    :shared_input("/_calls/suggestions/* /_calls/claims/send", "find_id"),
  ])
}

// The test above lets a `:shared` route send anything. This one plays a scene twice, changing only
// a secret, and fails if any route then sends an outsider something different.
test "only staff can tell what a member's email address is" with scenarios {
  set_time_limit(5m)
  two_worlds.run(play, worlds => {
    park = open_park()
    (admin, bo) = (copy park.head, park.family("bo"))
    id = park.post(toy_at(park.pine))
    _ = worlds.secretly_either(
      owner: admin,
      outsiders: [copy bo.client, anonymous()],
      () => admin.post_call(Server.people.invite("Ann", "ann@example.com", :family)),
      () => admin.post_call(Server.people.invite("Ann", "amy@example.com", :family)),
    )

    bo.send_claim(id)
  })
}

// List what a lower role may use after `except`, so that a route that's added later is refused too.
const only_for_admins = """
  /_calls/people/* except /_calls/people/list /_calls/people/invite /_calls/people/withdraw
  /_calls/people/set_disabled
  """

// This is called for each of two users, on one server. If the test can't make an export work, it
// prints a line to add here, and a release waits for that.
fn set_up_users(name: Str) -> Customer {
  (user, signed_out, admin) = (joined(name), joined("old-{name}"), signed_in("admin"))
  expect signed_out.post("/_calls/sign_out", "").status() == 204
  ((clerk, _), (leaver, leaver_id)) =
    (invited("clerk-{name}", :ranger), invited("left-{name}", :ranger))
  camp = admin.send(Server.campgrounds.add(Campground {
    name: "Camp {name.size}",
    pickup: "Kiosk",
    ships: true,
  }))

  (park, toy) = (Park { head: admin, rita: clerk, pine: camp, lake: camp }, toy_at(camp))
  for kind in Kind.all {
    var posted = toy_at(camp)
    posted.notice.kind = kind
    _ = park.post(posted)
  }

  claimed = park.post(toy)
  first = Family.reporting(user, report.Loss { ..lost_toy(camp), title: "Toy of {name}" })
  first.send_claim(claimed, answers: Details { marking: "Says {name}" })
  first.withdraw_claim(claimed)
  first.renew_claim(claimed)

  // A handover ends the search, so each has a report of its own.
  torn = Details { wear: "Torn by {name}" }
  (returned, vouched_for) = (
    park.claimed_find(user, toy, title: "Ball of {name}", answers: torn).id,
    park.claimed_find(user, toy, title: "Top of {name}", answers: torn).id,
  )
  second = Family.reporting(user, report.Loss { ..lost_toy(camp), title: "Kite of {name}" })

  // This leaves a withdrawn claim for the other report to offer.
  withdrawn = park.post(toy_at(camp, description: "Doll for {name}"))
  second.send_claim(withdrawn, answers: Details { wear: "Chewed by {name}" })
  second.withdraw_claim(withdrawn)

  // This leaves a request for shipping.
  to_ship = park.claimed_find(user, toy, title: "Train of {name}", answers: torn).id
  rule_on(clerk, to_ship, [:approve])
  user.send(Server.shipping.request(to_ship, "Tent of {name}"))
  user.send(Server.shipping.cancel(to_ship))
  user.send(Server.shipping.request(to_ship, "Hut of {name}"))
  _ = user.send(Server.shipping.change_address(to_ship, Edit.of("Hut of {name}", "Home of {name}")))

  // The clock is put back, so that nobody's session runs out.
  forgotten = park.claimed_find(user, toy, title: "Drum of {name}", answers: torn).id
  rule_on(clerk, forgotten, [:approve])
  scenarios.move_clock(16 * 24h)
  rule_on(clerk, forgotten, [:release])
  scenarios.move_clock(-16 * 24h)

  // These only work once, so they come last. The test still notes that it can't try them as one of
  // the families, so decisions.tests has both families try every ruling.
  rule_on(clerk, claimed, [:decline, :reconsider, :approve, :undo_approval])
  rule_on(admin, vouched_for, [:approve, :hand_over])
  shipped = park.claimed_find(user, toy, title: "Boat of {name}", answers: torn).id
  rule_on(clerk, shipped, [:approve])
  user.send(Server.shipping.request(shipped, "Cabin of {name}"))
  packed = clerk.send(Server.cases.one(shipped))
  clerk.send(Server.decisions.ship(Seen.of(packed.version), packed.claimants[0].family_id, "1Z99"))
  rule_on(clerk, returned, [:approve])
  shown = clerk.send(Server.cases.one(returned))
  (seen, family_id) = (Seen.of(shown.version), shown.claimants[0].family_id)
  clerk.send(Server.decisions.hand_over(seen, family_id, code_shown(user, returned)))
  Customer {
    people: [user],
    staff: [copy admin, copy clerk],  // They may see every user's data.
    staff_only: [
      "/_calls/finds/* /_calls/cases/* /_calls/desk/* /_calls/decisions/*",
      "/_calls/people/*",
      "/_calls/campgrounds/* except /_calls/campgrounds/list",
    ],
    refused: [
      (signed_out, "/_calls/account/me"),
      (clerk, only_for_admins),
      (clerk, "/_calls/campgrounds/* except /_calls/campgrounds/list"),
    ],
    leavers: [(leaver, admin.new_call(Server.people.set_disabled(leaver_id, true)))],
  }
}

// Makes each ruling in turn on a find's only claim.
fn rule_on(ranger: TestClient, find_id: Str, rulings: [Ruling]) {
  for ruling in rulings {
    shown = ranger.send(Server.cases.one(find_id))
    ranger.send(
      Server.decisions.decide(Seen.of(shown.version), shown.claimants[0].family_id, ruling)
    )
  }
}
