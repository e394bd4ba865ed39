import json
import test_tabs { css }
import server/scenarios { checkpoint, kill, start, wait }
import ../share/details { Details }
import ./account { signed_in }
import ./main { play }
import ./news { approved, gone, letters_to, rabbit_letters, reminder }
import ./park { Family, code_shown, shipping_park, toy_at, wait_until }
import ./desk
import ./event
import ./finds

with scenarios

const offer = "\n\nOr follow the link below to have it shipped."
const shipping_part = ".parcel dd, .own-claim .row > button"

test "the screen and the letter offer shipping just where the campground ships" with test_tabs {
  play(() => {
    park = shipping_park()
    (ann, bo, rabbit) = park.contested_find()
    wait(1m)
    since = checkpoint()
    park.decide(rabbit, "ann", :approve)
    (cy, kite) = park.promise("cy", toy_at(park.lake, description: "Kite"))
    wait(1m)
    expect letters_to("ann", since) == rabbit_letters(ann, [approved + offer])
    expect letters_to("cy", since).any(it => it.contains("approved"))
    expect not letters_to("cy", since).any(it => it.contains("ship"))
    expect ann.sees(shipping_part) == ["Have it shipped"]
    expect cy.sees(shipping_part) + bo.sees(shipping_part) == []
    expect cy.ask_to_ship(kite) fails e and e.message == "Mirror Lake doesn't ship things."
    expect bo.ask_to_ship(rabbit) fails e and e.message.contains("isn't approved")
    expect cy.ask_to_ship(rabbit) fails e and e.kind is :not_found
  })
}

test "an address has up to 300 characters, and isn't blank" {
  play(() => {
    (ann, _, id) = shipping_park().promised_find()
    for (address, status) in [
      (Text(""), 400),
      (Text(" \u{a0}"), 400),
      ("é".repeat(301), 400),
      ("é".repeat(300), 200),
    ] {
      body = json.fill(`{"find_id": ?, "address": ?}`, id, address)
      client = ann.client.with_header("idempotency-key", "k{address.size}")
      expect client.post("/_calls/shipping/request", body).status() == status
    }

    expect ann.addresses() == ["é".repeat(300)]
  })
}

test "a family asks, and can change or cancel even once the campground has stopped shipping"
    with test_tabs {
  play(() => {
    park = shipping_park()
    (ann, bo, id) = park.promised_find()
    tab = ann.report_tab()
    tab.click("Have it shipped")
    tab.type("Name and address", "12 Elm St, Reno NV 89501")
    tab.click("Ask for shipping")
    expect tab.texts(css(shipping_part))
      == ["12 Elm St, Reno NV 89501", "Change the address", "Cancel shipping"]
    expect tab.count(css("dialog")) == 0
    expect tab.texts(css(".deadline"))
      == ["If you cancel shipping, please collect by Mon, Mar 15, 2027."]
    expect ann.ask_to_ship(id) fails e and e.message.contains("already asked")
    expect bo.addresses() == []
    expect bo.cancel_shipping(id) fails e and e.message.contains("isn't approved")
    expect bo.change_address(id, "1 Fir Rd") fails e and e.message.contains("isn't approved")

    tab.click("Cancel shipping")
    expect tab.texts(css(shipping_part)) == ["Have it shipped"] and tab.count(css("dialog")) == 0
    ann.ask_to_ship(id)
    tab.reload()

    park.set_ships(park.pine, false)
    tab.click("Change the address")
    tab.type("Name and address", "9 Oak Ave")
    tab.click("Save")
    expect tab.texts(css(".parcel dd")) == ["9 Oak Ave"] and tab.count(css("dialog")) == 0
    expect ann.change_address(id, "1 Fir Rd") fails e and e.code == "changed_elsewhere"
    tab.click("Cancel shipping")
    expect tab.texts(css(shipping_part)) == []
    expect ann.ask_to_ship(id) fails e and e.message.contains("doesn't ship")
    expect ann.change_address(id, "1 Fir Rd") fails e and e.message.contains("has ended")
  })
}

test "a request holds off the reminder and a release, but doesn't move the deadline" {
  play(() => {
    park = shipping_park()
    (ann, _, id) = park.promised_find()
    wait_until(2)
    since = checkpoint()
    ann.ask_to_ship(id)
    wait_until(20)
    expect park.case(id).deadline?.is_overdue == false
    expect park.decide(id, "ann", :release) fails e and e.message.contains("isn't overdue")
    ann.cancel_shipping(id)
    expect park.case(id).deadline?.is_overdue == true
    wait(1h)
    expect letters_to("ann", since) == []
    park.decide(id, "ann", :hand_over)
  })
}

test "a family that has cancelled in time is reminded, and may ask again when it's overdue" {
  play(() => {
    park = shipping_park()
    (ann, _, id) = park.promised_find()
    ann.ask_to_ship(id)
    wait_until(12)
    since = checkpoint()
    ann.cancel_shipping(id)
    wait_until(20)
    expect letters_to("ann", since) == rabbit_letters(ann, [reminder + offer])
    ann.ask_to_ship(id)
    expect park.case(id).deadline?.is_overdue == false
  })
}

test "an undo or a handover ends a request, but closing the report or disabling doesn't" {
  ruling = each(event.Ruling.undo_approval, :hand_over)
  play(() => {
    park = shipping_park()
    (ann, _, id) = park.promised_find()
    ann.ask_to_ship(id)
    before = ann.search().claimed
    ann.close_report()
    for is_disabled in [true, false] { park.set_disabled("ann", is_disabled) }
    back = Family { ..ann, client: signed_in("ann") }
    expect back.search().claimed == before
    park.decide(id, "ann", ruling)
    expect back.addresses() == [] and code_shown(back.client, id) == ""
  })
}

// ## What rangers do

const desk_lists = "section h2, .chore h3, .deadline"

test "finds to ship are listed by their first request, until an approval is undone" with test_tabs {
  play(() => {
    park = shipping_park()
    (di, train) = park.promise("di", toy_at(park.pine, description: "Train"))
    (ann, bo, rabbit) = park.promised_find()
    for (day, family, id) in [(2, copy ann, copy rabbit), (3, copy di, copy train)] {
      wait_until(day)
      family.ask_to_ship(id, address: if day == 2 { "12 Elm St" } else { "1 Fir Rd" })
    }

    wait_until(4)
    ann.change_address(rabbit, "9 Oak Ave")
    wait_until(5)
    tab = park.rita.open_tab("/")
    expect tab.texts(css(desk_lists))
      == ["Claims to decide", "Awaiting pickup", "To ship", "Stuffed rabbit", "Train"]
    ann.cancel_shipping(rabbit)
    ann.ask_to_ship(rabbit)
    tab.reload()
    expect tab.texts(css(".chore h3")) == ["Train", "Stuffed rabbit"]

    park.decide(rabbit, "ann", :undo_approval)
    park.decide(rabbit, "bo", :approve)
    tab.reload()
    expect tab.texts(css(desk_lists)) == [
      "Claims to decide", "Awaiting pickup", "Stuffed rabbit", "Collect by Fri, Mar 19, 2027",
      "To ship", "Train",
    ]
    tab.visit("/finds")
    expect tab.texts(css("tbody .badge")).sorted() == ["Awaiting pickup", "To ship"]
    expect park.rita.send(park.shipping(rabbit, "bo")) fails e
      and e.message.contains("hasn't asked")
    expect park.rita.send(park.shipping(rabbit, "ann")) fails e and e.message.contains("to bo")
    expect park.case(rabbit).parcel is none and ann.addresses() + bo.addresses() == []
  })
}

test "a ranger ships a find to the address on their screen, and that's final" with test_tabs {
  play(() => {
    park = shipping_park()
    (ann, bo, id) = park.promised_find()
    ann.ask_to_ship(id)
    (stale, code) = (park.shipping(id, "ann"), code_shown(ann.client, id))
    wait(1m)
    since = checkpoint()
    ann.change_address(id, "9 Oak Ave")
    expect park.rita.send(stale) fails e and e.code == "changed_elsewhere"

    tab = park.rita.open_tab("/finds/{id}")
    expect tab.texts(css(".parcel dd, .outcome, .deadline"))
      == ["9 Oak Ave", "To be shipped", "No longer available"]
    for (typed, is_refused) in [("Lavender", true), ("1Z 999 AA1 0123456784", false)] {
      tab.type("Tracking number, if any", typed)
      tab.click("Mark it shipped")
      tab.click("Yes, it's shipped")
      expect tab.screen().contains("at least half of them digits") == is_refused
    }

    expect tab.texts(css(".parcel dd, .outcome, .shipping button, .claimant button"))
      == ["9 Oak Ave", "1Z999AA10123456784", "Shipped", "No longer available"]
    expect park.history(id)[0] == "rita shipped it to ann"
    wait(1m)
    expect letters_to("ann", since) == rabbit_letters(ann, [
      "Your find has been shipped to:\n9 Oak Ave\n\nIts tracking number is 1Z999AA10123456784.",
    ])
    expect letters_to("bo", since) == rabbit_letters(bo, [gone])
    expect since.places_reached("9 Oak Ave") == [:mail("ann@example.com")]
    expect bo.sees(".outcome, .parcel") == ["No longer available"]
    expect ann.client.open_tab("/").texts(css(".card .badge")) == ["Shipped"]
    expect park.rita.send(Server.desk.today()).returned_count == 1

    for _ in 1..=2 {
      expect ann.sees(".outcome, .parcel dd, .pickup, .own-claim button")
        == ["Shipped", "9 Oak Ave", "1Z999AA10123456784"]
      for call in [
        park.handover(id, "ann", code),
        park.ruling(id, "ann", :undo_approval),
        park.shipping(id, "ann"),
      ] {
        expect park.rita.send(call) fails e and e.message.contains("handed over to ann")
      }

      left = "This find has already left."
      expect ann.cancel_shipping(id) fails e and e.message == left
      expect ann.change_address(id, "1 Fir Rd", from: "9 Oak Ave") fails e and e.message == left
      expect ann.ask_to_ship(id) fails e and e.message == left
      kill()
      start([])
    }
  })
}

test "a family that's made a ranger keeps its code, and needs another ranger to ship its find" {
  play(() => {
    park = shipping_park()
    (di, id) = park.promise("di", toy_at(park.pine))
    di.ask_to_ship(id)
    code = code_shown(di.client, id)
    park.give_role("di", :ranger)
    expect code.size == 6 and code_shown(di.client, id) == code
    for call in [park.shipping(id, "di"), park.ruling(id, "di", :undo_approval)] {
      expect di.client.send(call) fails e
        and e.message == "Another ranger has to decide your own claim."
    }

    park.head.send(park.shipping(id, "di"))
    expect park.history(id)[0] == "Head ranger shipped it to di"
  })
}

// The screen has either caught up by the time that they press, or not.
test "an address that changes before a ranger has confirmed stops the shipping" with test_tabs {
  (is_confirming, delay) = (each(true, false), each(0s, 5s))
  play(() => {
    park = shipping_park()
    (ann, _, id) = park.promised_find()
    ann.ask_to_ship(id)
    tab = park.rita.open_tab("/finds/{id}")
    if is_confirming { tab.click("Mark it shipped") }
    ann.change_address(id, "9 Oak Ave")
    wait(delay)
    if not is_confirming { tab.click("Mark it shipped") }
    tab.click("Yes, it's shipped")
    expect ann.outcomes() == [:approved] and tab.texts(css(".parcel dd")) == ["9 Oak Ave"]

    wait(1m)
    since = checkpoint()
    tab.click("Mark it shipped")
    tab.click("Yes, it's shipped")
    wait(1m)
    expect ann.sees(".outcome, .parcel dt") == ["Shipped", "Address"]
    expect letters_to("ann", since)
      == rabbit_letters(ann, ["Your find has been shipped to:\n9 Oak Ave"])
  })
}

test "a tracking number can't spell out a withheld detail, but may share a letter or a digit" {
  play(() => {
    park = shipping_park()
    withheld = Details {
      color: "Lavender",
      brand: "AA",
      marking: "Z",
      wear: "9",
      special: "SN 4471",
    }

    (ann, id) = park.promise("ann", finds.Posting { ..toy_at(park.pine), withheld })
    ann.ask_to_ship(id)
    for typed in ["lavender 12345678", "SN4471"] {
      expect park.rita.send(park.shipping(id, "ann", tracking: typed)) fails e
        and e.message.contains("withheld detail")
    }

    park.rita.send(park.shipping(id, "ann", tracking: "1Z 999 AA1 0123456784"))
  })
}
