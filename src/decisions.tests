import tasks
import test_tabs { css }
import server/scenarios
import ./claims
import ./finds
import ./main { play }
import ./park { code_shown, open_park, shipping_park, toy_at, wait_until }

with scenarios

test "two rangers approve different families at once, and exactly one gets the find" {
  play(() => {
    park = open_park()
    (ann, bo, id) = park.contested_find()
    rangers = [copy park.rita, copy park.head]
    approvals = [park.ruling(id, "ann", :approve), park.ruling(id, "bo", :approve)]
    simulate(only: [], () => {
      replies = tasks.map_index(2, i => rangers[i].post_call(approvals[i]))
      expect replies.count(reply => reply.contains("already been promised")) == 1
      expected: List<Outcome> = if replies[0].status() == 200 {
        [:approved, :unavailable]
      } else {
        [:unavailable, :approved]
      }

      expect ann.outcomes() + bo.outcomes() == expected
    })
  })
}

test "two rangers give one lost item two finds at once, and the slower has to look again" {
  play(() => {
    park = open_park()
    (ann, toy) = (park.family("ann"), toy_at(park.pine))
    (ids, rangers) = ([park.post(toy), park.post(toy)], [copy park.rita, copy park.head])
    for id in ids { ann.send_claim(id) }
    approvals = ids.map(id => park.ruling(id, "ann", :approve))
    simulate(only: [], () => {
      replies = tasks.map_index(2, i => rangers[i].post_call(approvals[i]))
      expect ann.outcomes().count(it => it is :approved) == 1
      expect replies.count(reply => reply.contains("changed_elsewhere")) == 1
    })
  })
}

type Rival = withdrawal | decline | retirement | undo

// Each rival races an approval, apart from the undo, which races the handover.
test "of a ruling and a call that would defeat it, exactly one goes through" {
  set_time_limit(120s)
  rival = each(Rival.all)
  play(() => {
    park = open_park()
    (ann, id) = (park.family("ann"), park.post(toy_at(park.pine)))
    ann.send_claim(id)
    if rival is :undo { park.decide(id, "ann", :approve) }
    (ruling, if_ruled) = if rival is :undo {
      (Ruling.hand_over, Outcome.collected)
    } else {
      (Ruling.approve, Outcome.approved)
    }

    retiring = Server.decisions.set_retired(Seen.of(park.case(id).version), true)
    (rival_call, if_defeated) = match rival {
      :withdrawal => (ann.client.new_call(Server.claims.withdraw(id)), Outcome.withdrawn)
      :decline => (park.head.new_call(park.ruling(id, "ann", :decline)), Outcome.declined)
      :retirement => (park.head.new_call(retiring), Outcome.unavailable)
      :undo => (park.head.new_call(park.ruling(id, "ann", :undo_approval)), Outcome.waiting)
    }

    racing = [park.rita.new_call(park.ruling(id, "ann", ruling)), rival_call]
    simulate(only: [], () => {
      worked = tasks.map_index(2, i => racing[i].send().status() == 200)
      expect worked[0] != worked[1]
      expect ann.outcomes() == [if worked[0] { if_ruled } else { if_defeated }]
    })
  })
}

test "an approval is made once, even if the server crashes or its disk fails" {
  set_time_limit(120s)
  play(() => {
    park = open_park()
    (ann, bo, id) = park.contested_find()
    (same_call, approval) =
      (park.rita.with_header("idempotency-key", "k1"), park.ruling(id, "ann", :approve))
    _ = simulate(() => same_call.post_call(approval))
    same_call.send(approval)
    expect ann.outcomes() + bo.outcomes() == [:approved, :unavailable]
    expect park.case(id).history.size == 2
  })
}

test "an approval can be undone, but a handover can't" {
  play(() => {
    park = open_park()
    (ann, bo, id) = park.contested_find()
    expect park.decide(id, "ann", :hand_over) fails e and e.message.contains("waiting to be")
    park.decide(id, "ann", :approve)
    expect park.decide(id, "bo", :hand_over) fails e and e.message.contains("promised to ann")
    park.decide(id, "ann", :undo_approval)
    expect ann.outcomes() + bo.outcomes() == [:waiting, :waiting]

    park.decide(id, "bo", :approve)
    park.decide(id, "bo", :hand_over)
    for ruling in Ruling.all {
      for name in ["ann", "bo"] {
        expect park.decide(id, name, ruling) fails e and e.message.contains("handed over to bo")
      }
    }

    expect ann.outcomes() + bo.outcomes() == [:unavailable, :collected]
  })
}

test "a promised find can't be claimed, withdrawn, edited or retired, and ends the search" {
  play(() => {
    park = open_park()
    ((ann, _, id), cy, toy) = (park.contested_find(), park.family("cy"), toy_at(park.pine))
    park.decide(id, "ann", :approve)
    kite = park.post(toy_at(park.pine, description: "Kite"))
    expect cy.suggested() == ["Kite"] and ann.suggested() == []
    expect cy.send_claim(id) fails e and e.message.contains("no longer available")
    expect ann.send_claim(kite) fails e and e.message.contains("already been found")
    expect ann.withdraw_claim(id) fails e and e.message.contains("approved")
    expect park.rita.send(Server.finds.update(id, calls.Edit.of(toy, toy))) fails e
      and e.message.contains("can't be edited")
    expect park.rita.send(
      Server.decisions.set_retired(Seen.of(park.case(id).version), true)
    ) fails e and e.message.contains("promised to ann")
  })
}

test "a decision is refused if a claim has come or gone since the ranger looked" {
  play(() => {
    park = open_park()
    (ann, _, id) = park.contested_find()
    stale = park.ruling(id, "ann", :approve)
    park.family("cy").send_claim(id)
    expect park.rita.send(stale) fails e and e.code == "changed_elsewhere"
    ann.withdraw_claim(id)
    expect park.decide(id, "ann", :approve) fails e and e.message.contains("withdrawn")
  })
}

test "only a ranger can reopen a declined claim, and a late decline doesn't undo that" {
  play(() => {
    park = open_park()
    (ann, _, id) = park.contested_find()
    late = park.ruling(id, "ann", :decline)
    park.decide(id, "ann", :decline)
    expect ann.renew_claim(id) fails e and e.message.contains("declined")
    expect ann.withdraw_claim(id) fails e and e.message.contains("declined")
    park.decide(id, "ann", :reconsider)
    expect park.head.send(late) fails e and e.code == "changed_elsewhere"
    expect ann.outcomes() == [:waiting]
  })
}

test "nobody approves their own claim, even after being made a ranger" {
  play(() => {
    park = open_park()
    (ann, _, id) = park.contested_find()
    approval = park.ruling(id, "ann", :approve)
    expect ann.client.send(approval) fails e and e.kind is :forbidden
    park.give_role("ann", :ranger)
    expect ann.client.send(approval) fails e and e.message.contains("your own claim")
    expect ann.send_claim(park.post(toy_at(park.pine))) fails e and e.kind is :forbidden
    ann.close_report()
    expect ann.reopen_report() fails e and e.kind is :forbidden
    expect ann.renew_claim(id) fails e and e.kind is :forbidden
  })
}

test "a family or a visitor can make no ruling, even one that a ranger then makes" {
  play(() => {
    park = open_park()
    (ann, bo, id) = park.contested_find()
    for ruling in [Ruling.decline, :reconsider, :approve, :undo_approval, :approve, :hand_over] {
      call = park.ruling(id, "ann", ruling)
      expect ann.client.send(call) fails e and e.kind is :forbidden
      expect bo.client.send(call) fails e and e.kind is :forbidden
      expect scenarios.anonymous().send(call) fails e and e.kind is :signed_out
      park.rita.send(call)
    }
  })
}

test "a family or a visitor can't release a find or mark it shipped" {
  is_shipping = each(true, false)
  play(() => {
    park = shipping_park()
    (ann, bo, id) = park.promised_find()
    if is_shipping { ann.ask_to_ship(id) } else { wait_until(17) }
    call = if is_shipping { park.shipping(id, "ann") } else { park.ruling(id, "ann", :release) }
    expect ann.client.send(call) fails e and e.kind is :forbidden
    expect bo.client.send(call) fails e and e.kind is :forbidden
    expect scenarios.anonymous().send(call) fails e and e.kind is :signed_out
    park.rita.send(call)
  })
}

// ## Through the page

test "a ranger compares two claims, approves one and hands the find over" with test_tabs {
  play(() => {
    park = open_park()
    (ann, bo, id) = park.contested_find()
    tab = park.rita.open_tab("/finds/{id}")
    expect tab.texts(css(".claimant h2")) == ["ann", "bo"]
    expect tab.texts(css(".ring")) == ["100%", "16%"]
    expect tab.count(css("[aria-label='16% agreement'] [stroke-dasharray='16 100']")) == 1
    expect tab.texts(css(".withheld dd")) == ["Lavender", "Jellycat", "Mia on the tag"]
    expect tab.texts(css(".claimant + .claimant .comparisons li")) == [
      "Color noted Lavender They say Purple Close",
      "Brand noted Jellycat They say Gund Differs",
      "Markings noted Mia on the tag They say — No answer",
      "Wear noted — They say One eye Check the item",
    ]

    for button in [
      "Decline: ann", "Reconsider: ann", "Approve: bo", "Undo approval: bo", "Approve: ann",
    ] {
      tab.click(button)
    }

    expect ann.report_tab()
      .is_visible("It's yours! Collect it at Pine Flat: Entrance kiosk, 8 am to 5 pm")
    expect bo.report_tab().texts(css(".outcome")) == ["No longer available"]
    tab.click("Hand it over: ann")
    tab.type("Pickup code", code_shown(ann.client, id))
    tab.click("Yes, they have it")
    expect tab.is_visible("Returned") and tab.count(css(".claimant button")) == 0
    expect tab.texts(css(".history li > span")) == [
      "rita handed it over to ann",
      "rita approved the claim by ann",
      "rita undid the approval for bo",
      "rita approved the claim by bo",
      "rita reopened the claim by ann",
      "rita declined the claim by ann",
      "rita posted it",
    ]
  })
}

test "the slower of two rangers is told who got the find" with test_tabs {
  play(() => {
    park = open_park()
    (_, _, id) = park.contested_find()
    (quick, slow) = (park.rita.open_tab("/finds/{id}"), park.head.open_tab("/finds/{id}"))
    slow.set_network(:late_request(2s))
    slow.click("Approve: bo")
    quick.click("Approve: ann")
    scenarios.wait(5s)
    expect slow.is_visible("This find has already been promised to ann.")
    expect slow.texts(css(".outcome")) == ["Ready to collect", "No longer available"]
  })
}

test "a retired find isn't suggested until it's put back" with test_tabs {
  play(() => {
    park = open_park()
    (ann, tab) = (park.family("ann"), park.rita.open_tab("/finds/{park.post(toy_at(park.pine))}"))
    tab.click("Retire")
    tab.click("Retire it")
    expect ann.suggested() == []
    tab.click("Put back on the shelf")
    expect ann.suggested() == ["Stuffed rabbit"]
  })
}

test "nothing is retired or handed over if the ranger cancels" with test_tabs {
  play(() => {
    park = open_park()
    (ann, _, id) = park.contested_find()
    tab = park.rita.open_tab("/finds/{id}")
    tab.click("Retire")
    tab.click("Cancel")
    scenarios.wait(5s)
    expect ann.outcomes() == [:waiting]

    tab.click("Approve: ann")
    expect not tab.is_visible("Retire") and not tab.is_visible("Edit")
    tab.click("Hand it over: ann")
    expect tab.is_visible("Hand it over to ann?")
    tab.click("Cancel")
    scenarios.wait(5s)
    expect ann.outcomes() == [:approved]
  })
}
