// How a find is handed over on its pickup code.
import test_tabs { css }
import server/scenarios { checkpoint, wait }
import ./desk
import ./finds
import ./main { play }
import ./news { approved, codes_mailed_to, gone, letters_to, rabbit_letters }
import ./park { code_shown, open_park }
import ./searches
import ./cases

with scenarios

fn with_last_digit_changed(code: Str) -> Text {
  "{code[..5]}{if code.ends_with("0") { 1 } else { 0 }}"
}

test "only the family gets the code, and a ranger needs it to hand the find over" with test_tabs {
  play(() => {
    park = open_park()
    (ann, bo, id) = park.contested_find()
    wait(1m)
    since = checkpoint()
    approving = park.rita.post_call(park.ruling(id, "ann", :approve))
    wait(1m)
    code = copy ann.report_tab().texts(css(".pickup .code"))[0]
    expect code.size == 6 and code.bytes.all(it => it.is_digit())
    expect codes_mailed_to("ann", since) == [code]
    expect letters_to("ann", since) == rabbit_letters(ann, [approved])

    before = park.case(id)
    var replies: List<scenarios.Reply> = [approving, bo.client.post_call(Server.searches.mine())]
    for ranger in [copy park.rita, copy park.head] {
      replies.push(ranger.post_call(Server.cases.one(id)))
      replies.push(ranger.post_call(Server.desk.today()))
      replies.push(ranger.post_call(Server.finds.list()))
      for wrong in ["", with_last_digit_changed(code)] {
        replies.push(ranger.post_call(park.handover(id, "ann", wrong)))
        expect replies.last()?.contains("isn't the pickup code") == true
      }
    }

    expect park.rita.send(park.handover(id, "ann", none)) fails e and e.kind is :forbidden
    expect park.case(id) == before and not replies.any(it => it.contains(code))
    expect since.places_reached(code) == [:mail("ann@example.com")]

    park.rita.send(park.handover(id, "ann", "{code[..3]} {code[3..]}"))
    wait(1m)
    expect park.history(id)[0] == "rita handed it over to ann"
    expect ann.outcomes() == [:collected] and code_shown(ann.client, id) == ""
    expect letters_to("bo", since) == rabbit_letters(bo, [gone])
  })
}

test "a new approval has a new code, and a head ranger needs none" with test_tabs {
  play(() => {
    park = open_park()
    (ann, _, id) = park.promised_find()
    first = code_shown(ann.client, id)
    park.decide(id, "ann", :undo_approval)
    expect code_shown(ann.client, id) == ""
    expect park.rita.send(park.handover(id, "ann", first)) fails e and e.message.contains("waiting")
    park.decide(id, "ann", :approve)
    expect code_shown(ann.client, id).size == 6 and code_shown(ann.client, id) != first

    kiosk = park.rita.open_tab("/finds/{id}")
    kiosk.click("Hand it over: ann")
    kiosk.type("Pickup code", first)
    kiosk.click("Yes, they have it")
    expect kiosk.is_visible("That isn't the pickup code.")
    expect not kiosk.is_visible("Hand it over without a code")

    office = park.head.open_tab("/finds/{id}")
    office.click("Hand it over: ann")
    office.click("Hand it over without a code")
    expect office.count(css("dialog")) == 0 and ann.outcomes() == [:collected]
    expect office.texts(css(".history li > span"))[0]
      == "Head ranger handed it over to ann without a code"
  })
}

test "a code doesn't get another family the find, or let its own hand the find to itself" {
  play(() => {
    park = open_park()
    (ann, _, id) = park.promised_find()
    code = code_shown(ann.client, id)
    expect park.rita.send(park.handover(id, "bo", code)) fails e
      and e.message.contains("promised to ann")
    park.give_role("ann", :head_ranger)
    for given in [some(code), none] {
      expect ann.client.send(park.handover(id, "ann", given)) fails e
        and e.message.contains("your own claim")
    }
  })
}
