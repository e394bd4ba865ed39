import test_tabs { css }
import server/scenarios
import ./main { play }
import ./park { claim_card, lost_toy, open_park, toy_at }
import ./report { Loss }
import ./reports
import ./event

with scenarios

test "a claimed find leaves that family's short list, but not another's" {
  play(() => {
    park = open_park()
    (ann, bo, id) = (park.family("ann"), park.family("bo"), park.post(toy_at(park.pine)))
    ann.send_claim(id)
    expect ann.outcomes() == [:waiting] and ann.suggested() == []
    expect bo.outcomes() == [] and bo.suggested() == ["Stuffed rabbit"]
    expect bo.withdraw_claim(id) fails e and e.kind is :not_found
  })
}

test "a family gets one try, even if it withdraws or makes another report" {
  play(() => {
    park = open_park()
    (ann, id) = (park.family("ann"), park.post(toy_at(park.pine)))
    ann.send_claim(id, answers: Details { color: "Brown" })
    ann.withdraw_claim(id)
    expect ann.send_claim(id) fails e and e.message.contains("one try")
    second = ann.client.send(Server.reports.add(lost_toy(park.pine)))
    expect ann.client.send(Server.claims.send(second, id, Details { color: "Pink" })) fails e
      and e.message.contains("one try")
    ann.renew_claim(id)
    expect ann.outcomes() == [:waiting] and ann.search().claimed[0].answers.color == "Brown"
  })
}

test "a claim needs an answer, a find that fits, and a report of one's own" {
  play(() => {
    park = open_park()
    (ann, bo, id) = (park.family("ann"), park.family("bo"), park.post(toy_at(park.pine)))
    expect ann.send_claim(id, answers: Details {}) fails e and e.message.contains("at least one")
    for misfit in [toy_at(park.pine, day: 26), toy_at(park.lake)] {
      expect ann.send_claim(park.post(misfit)) fails e and e.kind is :not_found
    }

    expect bo.client.send(Server.claims.send(ann.report_id, id, Details { color: "Pink" })) fails e
      and e.kind is :not_found
  })
}

test "closing a report withdraws its claims" {
  play(() => {
    park = open_park()
    (ann, id) = (park.family("ann"), park.post(toy_at(park.pine)))
    ann.send_claim(id)
    ann.close_report()
    expect ann.outcomes() == [:withdrawn]
    expect ann.renew_claim(id) fails e and e.message.contains("Reopen it first")
  })
}

test "a family claims a find once, even if the reply is lost" with test_tabs {
  play(() => {
    park = open_park()
    _ = park.post(toy_at(park.pine))
    tab = park.family("ann").report_tab()
    tab.click("Claim: Stuffed rabbit")
    tab.click("Send our claim")
    expect tab.is_visible("Answer at least one question, so that rangers can tell it's yours.")
    tab.type("What color is it?", "Purple")
    tab.type("What is it wearing, or what goes with it?", "A scarf")
    tab.click("Send our claim")
    tab.set_network(each(:ok, :lost_reply(1)))
    tab.click("Yes, send it")
    scenarios.wait(45s)
    expect tab.texts(css(".outcome")) == ["Awaiting a ranger"]
    tab.click("Your answers")
    expect tab.texts(css(".facts > *"))
      == ["What color is it?", "Purple", "What is it wearing, or what goes with it?", "A scarf"]
    tab.click("Withdraw: Stuffed rabbit")
    expect tab.texts(css(".outcome")) == ["Withdrawn"]
    tab.click("Send again: Stuffed rabbit")
    expect tab.texts(css(".outcome")) == ["Awaiting a ranger"]
  })
}

test "the first screen says how each search is going, with closed ones last" with test_tabs {
  play(() => {
    park = open_park()
    ann = park.family("ann")
    for _ in 1..=2 { _ = park.post(toy_at(park.pine)) }
    ann.send_claim(park.post(toy_at(park.pine)))
    _ = ann.client.send(Server.reports.add(Loss { ..lost_toy(park.lake), title: "Kite" }))
    ball = ann.client.send(Server.reports.add(Loss { ..lost_toy(park.pine), title: "Ball" }))
    ann.client.send(Server.reports.close(ball))
    tab = ann.client.open_tab("/")
    expect tab.texts(css(".card h2")) == ["Kite", "Toy rabbit", "Ball"]
    expect tab.texts(css(".card .badge"))
      == ["Still looking", "Awaiting a ranger", "2 possible finds", "Closed"]
  })
}

test "only the approved family is told that it's theirs, and only until they collect it"
    with test_tabs {
  play(() => {
    park = open_park()
    (ann, bo, id) = park.contested_find()
    park.decide(id, "bo", :decline)
    expect ann.sees(claim_card) == ["Awaiting a ranger", "Withdraw"]
      and bo.sees(claim_card) == ["Declined"]
    park.decide(id, "bo", :reconsider)
    park.decide(id, "ann", :approve)
    expect ann.sees(claim_card)
      == ["Ready to collect", "It's yours! Collect it at Pine Flat: Entrance kiosk, 8 am to 5 pm"]
    expect bo.sees(claim_card) == ["No longer available"]
    park.decide(id, "ann", :hand_over)
    expect ann.sees(claim_card) == ["Back home"] and bo.sees(claim_card) == ["No longer available"]
  })
}

test "a withdrawn claim only offers to be sent again while the find is on the shelf"
    with test_tabs {
  play(() => {
    park = open_park()
    (ann, bo, id) = park.contested_find()
    bo.withdraw_claim(id)
    park.set_retired(id, true)
    expect bo.sees(claim_card) == ["Withdrawn"]
    park.set_retired(id, false)
    for ruling in [event.Ruling.approve, :undo_approval, :approve, :hand_over] {
      park.decide(id, "ann", ruling)
      expect bo.sees(claim_card).has("Send again") == (ruling is :undo_approval)
    }

    expect ann.outcomes() == [:collected]
  })
}

test "an approval is the news on the first screen, and ends the search on the report's"
    with test_tabs {
  play(() => {
    park = open_park()
    (ann, toy) = (park.family("ann"), toy_at(park.pine))
    (waiting, withdrawn, theirs) = (park.post(toy), park.post(toy), park.post(toy))
    for id in [waiting, withdrawn, theirs] { ann.send_claim(id) }
    ann.withdraw_claim(withdrawn)
    park.decide(theirs, "ann", :approve)

    tab = ann.client.open_tab("/")
    expect tab.texts(css(".card small, .card p, .card .badge"))
      == ["Last had Sat, Feb 27, 2027", "Pine Flat", "Ready to collect"]
    tab.click(css(".card h2"))
    expect tab.address() == "/reports/{ann.report_id}"
    expect tab.texts(css("main h2, main button")) == ["Your claims", "Withdraw", "Your trip"]
    park.decide(theirs, "ann", :hand_over)
    tab.visit("/")
    expect tab.texts(css(".card .badge")) == ["Back home"]
  })
}
