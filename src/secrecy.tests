// Each test plays a scene twice, changing only a secret, and fails if any route then sends an
// outsider something different.
import server/scenarios { anonymous, checkpoint, wait }
import server/two_worlds
import ./account { joined, signed_in }
import ./claims
import ./family_claim { Outcome }
import ./finds { Posting }
import ./main { play }
import ./news { approved, declined, gone, letters_to, rabbit_letters, reopened, turned_up }
import ./park { Family, lost_toy, open_park, rabbit_details, shipping_park, toy_at }
import ./event

with scenarios

// Ann's answers are right in one world and wrong in the other, where different topics are noted.
test "nothing that a family reads or does depends on the withheld details" {
  set_time_limit(5m)
  two_worlds.run(play, worlds => {
    park = open_park()
    (ann, bo, toy) = (park.family("ann"), park.family("bo"), toy_at(park.pine))
    _ = park.post(toy)
    other = Posting { ..toy, withheld: Details { wear: "A torn toy" } }
    _ = worlds.secretly_either(
      owner: park.rita,
      outsiders: [copy ann.client, copy bo.client, anonymous()],
      () => park.rita.post_call(Server.finds.post(toy)),
      () => park.rita.post_call(Server.finds.post(other)),
    )

    ann.send_claim(ann.search().suggested[1].find_id)
    bo.send_claim(bo.search().suggested[0].find_id)
  })
}

// two_worlds doesn't compare mail, so each world has to send exactly the letters that are listed.
test "no claim, decision or letter depends on the withheld details, from a posting to a handover" {
  set_time_limit(20m)
  two_worlds.run(play, worlds => {
    park = open_park()
    (ann, bo, toy) = (park.family("ann"), park.family("bo"), toy_at(park.pine))
    (other, since) = (Posting { ..toy, withheld: Details { wear: "A torn toy" } }, checkpoint())
    _ = worlds.secretly_either(
      owner: park.rita,
      outsiders: [copy ann.client, copy bo.client],
      () => park.rita.post_call(Server.finds.post(toy)),
      () => park.rita.post_call(Server.finds.post(other)),
    )

    wait(1m)
    id = copy ann.search().suggested[0].find_id
    ann.send_claim(id, answers: toy.withheld)
    bo.send_claim(id, answers: other.withheld)
    bo.withdraw_claim(id)
    bo.renew_claim(id)
    for is_retired in [true, false] {
      park.set_retired(id, is_retired)
      wait(1m)
    }

    steps: List<(Text, event.Ruling, List<Outcome>)> = [
      ("ann", :decline, [:declined, :waiting]),
      ("ann", :reconsider, [:waiting, :waiting]),
      ("bo", :approve, [:unavailable, :approved]),
      ("bo", :undo_approval, [:waiting, :waiting]),
      ("ann", :approve, [:approved, :unavailable]),
      ("ann", :hand_over, [:collected, :unavailable]),
    ]
    for (name, ruling, outcomes) in steps {
      park.decide(id, name, ruling)
      wait(1m)
      expect ann.outcomes() + bo.outcomes() == outcomes
    }

    expect letters_to("ann", since)
      == rabbit_letters(ann, [turned_up, gone, declined, reopened, approved])
    expect letters_to("bo", since)
      == rabbit_letters(bo, [turned_up, gone, approved, reopened, gone])

    // Ann has a second find shipped.
    park.set_ships(park.pine, true)
    (again, kite) = (Family.reporting(ann.client, lost_toy(park.pine)), park.post(toy))
    again.send_claim(kite)
    park.decide(kite, "ann", :approve)
    again.ask_to_ship(kite)
    again.change_address(kite, "9 Oak Ave")
    expect bo.client.send(park.shipping(kite, "ann")) fails e and e.kind is :forbidden
    park.rita.send(park.shipping(kite, "ann"))

    // This leaves something to claim, for the calls that follow the scene.
    bo.send_claim(park.post(toy))
    _ = park.post(toy)
  })
}

test "a family can't tell where another has a find shipped, or that it has asked" {
  set_time_limit(5m)
  two_worlds.run(play, worlds => {
    park = shipping_park()
    (ann, bo, id) = park.promised_find()
    _ = worlds.secretly(
      owner: ann.client,
      outsiders: [copy bo.client],
      () => ann.client.post_call(Server.shipping.request(id, "12 Elm St")),
    )

    expect bo.ask_to_ship(id) fails e and e.kind is :invalid
    expect bo.change_address(id, "9 Oak Ave") fails e and e.kind is :invalid
    expect bo.cancel_shipping(id) fails e and e.kind is :invalid
  })
}

test "a family can't tell that another has claimed a find, or what it answered" {
  set_time_limit(5m)
  two_worlds.run(play, worlds => {
    park = open_park()
    (ann, bo, id) = (park.family("ann"), park.family("bo"), park.post(toy_at(park.pine)))
    claiming = Server.claims.send(ann.report_id, id, rabbit_details)
    _ = worlds.secretly(
      owner: ann.client,
      outsiders: [copy bo.client],
      () => ann.client.post_call(claiming),
    )
    expect bo.suggested() == ["Stuffed rabbit"]
    bo.send_claim(id)
    bo.withdraw_claim(id)
    Family.reporting(bo.client, lost_toy(park.pine)).move_claim(id)
  })
}

const proved_routes: List<Text> = [
  "account/me", "campgrounds/list", "claims/movable", "claims/move", "claims/renew", "claims/send",
  "claims/withdraw", "reports/add", "reports/close", "reports/loss", "reports/reopen",
  "reports/update", "searches/mine", "searches/one", "shipping/cancel", "shipping/change_address",
  "shipping/request", "suggestions/dismiss", "suggestions/one", "suggestions/restore_dismissed",
]

// Stet's library answers these.
const library_routes: List<Text> = [
  "account/change_password", "account/join", "account/sign_in", "live", "reset/send_link",
  "reset/set_password", "session", "sign_out",
]

// The proofs only cover the calls that they name. So give a new route a proof in secrecy.stet
// before you list it.
test "every call that a family may make has a proof of secrecy, or is the library's" {
  play(() => {
    _ = joined("ann")
    var allowed = List<Text>()
    for (_, path) in scenarios.served_routes() {
      route = path.strip_prefix("/_calls/") else continue
      if signed_in("ann").post(path, "").status() != 403 { allowed.push(route) }
    }

    expect allowed.sorted() == (proved_routes + library_routes).sorted()
  })
}
