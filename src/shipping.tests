import json
import test_tabs { css }
import server/scenarios { checkpoint, wait }
import ./account { signed_in }
import ./main { play }
import ./news { approved, letters_to, rabbit_letters, reminder }
import ./park { Family, code_shown, shipping_park, toy_at, wait_until }
import ./people { id_of }
import ./reports
import ./event

with scenarios

const offer = "\n\nOr follow the link below to have it shipped."
const shipping_part = ".parcel dd, .own-claim .row > button"

test "the screen and the letter offer shipping just where the campground ships" with test_tabs {
  play(() => {
    park = shipping_park()
    (ann, bo, rabbit) = park.contested_find()
    wait(1m)
    since = checkpoint()
    park.decide(rabbit, "ann", :approve)
    (cy, kite) = park.promise("cy", toy_at(park.lake, description: "Kite"))
    wait(1m)
    expect letters_to("ann", since) == rabbit_letters(ann, [approved + offer])
    expect letters_to("cy", since).any(it => it.contains("approved"))
    expect not letters_to("cy", since).any(it => it.contains("ship"))
    expect ann.sees(shipping_part) == ["Have it shipped"]
    expect cy.sees(shipping_part) + bo.sees(shipping_part) == []
    expect cy.ask_to_ship(kite) fails e and e.message == "Mirror Lake doesn't ship things."
    expect bo.ask_to_ship(rabbit) fails e and e.message.contains("isn't approved")
    expect cy.ask_to_ship(rabbit) fails e and e.kind is :not_found
  })
}

test "an address has up to 300 characters, and isn't blank" {
  play(() => {
    (ann, _, id) = shipping_park().promised_find()
    for (address, status) in [
      (Text(""), 400),
      (Text(" \u{a0}"), 400),
      ("é".repeat(301), 400),
      ("é".repeat(300), 200),
    ] {
      body = json.fill(`{"find_id": ?, "address": ?}`, id, address)
      client = ann.client.with_header("idempotency-key", "k{address.size}")
      expect client.post("/_calls/shipping/request", body).status() == status
    }

    expect ann.addresses() == ["é".repeat(300)]
  })
}

test "a family asks, and can change or cancel even once the campground has stopped shipping"
    with test_tabs {
  play(() => {
    park = shipping_park()
    (ann, bo, id) = park.promised_find()
    tab = ann.open_report()
    tab.click("Have it shipped")
    tab.type("Name and address", "12 Elm St, Reno NV 89501")
    tab.click("Ask for shipping")
    expect tab.texts(css(shipping_part))
      == ["12 Elm St, Reno NV 89501", "Change the address", "Cancel shipping"]
    expect tab.count(css("dialog")) == 0
    expect tab.texts(css(".deadline"))
      == ["If you cancel shipping, please collect by Mon, Mar 15, 2027."]
    expect ann.ask_to_ship(id) fails e and e.message.contains("already asked")
    expect bo.addresses() == []
    expect bo.cancel_shipping(id) fails e and e.message.contains("isn't approved")
    expect bo.change_address(id, "1 Fir Rd") fails e and e.message.contains("isn't approved")

    park.set_ships(park.pine, false)
    tab.click("Change the address")
    tab.type("Name and address", "9 Oak Ave")
    tab.click("Save")
    expect tab.texts(css(".parcel dd")) == ["9 Oak Ave"] and tab.count(css("dialog")) == 0
    expect ann.change_address(id, "1 Fir Rd") fails e and e.code == "changed_elsewhere"
    tab.click("Cancel shipping")
    expect tab.texts(css(shipping_part)) == []
    expect ann.ask_to_ship(id) fails e and e.message.contains("doesn't ship")
    expect ann.change_address(id, "1 Fir Rd") fails e and e.message.contains("has ended")
  })
}

test "a request holds off the reminder and a release, but doesn't move the deadline" {
  play(() => {
    park = shipping_park()
    (ann, _, id) = park.promised_find()
    wait_until(2)
    since = checkpoint()
    ann.ask_to_ship(id)
    wait_until(20)
    expect park.case(id).deadline?.is_overdue == false
    expect park.decide(id, "ann", :release) fails e and e.message.contains("isn't overdue")
    ann.cancel_shipping(id)
    expect park.case(id).deadline?.is_overdue == true
    wait(1h)
    expect letters_to("ann", since) == []
    park.decide(id, "ann", :hand_over)
  })
}

test "a family that has cancelled in time is reminded, and may ask again when it's overdue" {
  play(() => {
    park = shipping_park()
    (ann, _, id) = park.promised_find()
    ann.ask_to_ship(id)
    wait_until(12)
    since = checkpoint()
    ann.cancel_shipping(id)
    wait_until(20)
    expect letters_to("ann", since) == rabbit_letters(ann, [reminder + offer])
    ann.ask_to_ship(id)
    expect park.case(id).deadline?.is_overdue == false
  })
}

test "an undo or a handover ends a request, but closing the report or disabling doesn't" {
  ruling = each(event.Ruling.undo_approval, :hand_over)
  play(() => {
    park = shipping_park()
    (ann, _, id) = park.promised_find()
    ann.ask_to_ship(id)
    before = ann.search().claimed
    ann.client.send(Server.reports.close(ann.report_id))
    for is_disabled in [true, false] {
      park.rita.send(Server.people.set_disabled(id_of(park.rita, "ann"), is_disabled))
    }

    back = Family { ..ann, client: signed_in("ann") }
    expect back.search().claimed == before
    park.decide(id, "ann", ruling)
    expect back.addresses() == [] and code_shown(back.client, id) == ""
  })
}
