// A claim is paused while its report is closed or its account is disabled.
import test_tabs { css }
import server/scenarios { checkpoint, wait }
import ../share/details { Details }
import ./desk
import ./finds { Posting }
import ./main { play }
import ./news { approved, letters_to, paused, rabbit_letters }
import ./park { Park, open_park, toy_at }
import ./people { id_of }
import ./reports

with scenarios

fn Park.set_disabled(self, name: Str, is_disabled: Bool) {
  @rita.send(Server.people.set_disabled(id_of(@rita, name), is_disabled))
}

const claim_card = ".outcome, .own-claim .alert, .own-claim button"
const claimant_cards = ".claimant h2, .claimant .outcome, .claimant .alert, .claimant button"

test "a claim that's reconsidered on a closed report waits for the family to reopen it"
    with test_tabs {
  play(() => {
    park = open_park()
    (bo, id) = (park.family("bo"), park.post(toy_at(park.pine)))
    bo.send_claim(id)
    park.decide(id, "bo", :decline)
    bo.client.send(Server.reports.close(bo.report_id))
    wait(1m)
    since = checkpoint()
    park.decide(id, "bo", :reconsider)
    expect park.decide(id, "bo", :approve) fails e and e.message.contains("closed its report")
    office = park.rita.open_tab("/finds/{id}")
    expect office.texts(css(claimant_cards))
      == ["bo", "Paused", "The family has closed its report.", "Decline"]
    office.visit("/")
    expect office.is_visible("No claims are waiting.")
    office.visit("/finds")
    expect office.texts(css("tbody .badge")) == ["On the shelf"]

    tab = bo.client.open_tab("/")
    expect tab.texts(css(".card .badge")) == ["Paused"]
    tab.click(css(".card h2"))
    told: List<Text> = [
      "Paused",
      "Rangers can't approve this claim. Reopen the report if you want this find.",
      "Withdraw",
    ]
    expect tab.texts(css(claim_card)) == told
    wait(1m)
    tab.click("Reopen")
    expect tab.texts(css(claim_card)) == ["Awaiting a ranger", "Withdraw"]
    park.decide(id, "bo", :approve)
    bo.client.send(Server.reports.close(bo.report_id))
    expect bo.outcomes() == [:approved]
    wait(1m)
    park.decide(id, "bo", :undo_approval)
    wait(1m)
    expect tab.texts(css(claim_card)) == told
    expect letters_to("bo", since) == rabbit_letters(bo, [paused, approved, paused])
  })
}

test "a disabled family's claim doesn't lead and can't be approved, until it's enabled"
    with test_tabs {
  play(() => {
    park = open_park()
    (cy, flo, withheld) = (park.family("cy"), park.family("flo"), Details { color: "Navy" })
    id = park.post(Posting { ..toy_at(park.pine, description: "Bottle"), withheld })
    cy.send_claim(id, answers: withheld)
    flo.send_claim(id, answers: Details { color: "Blue" })
    from_earlier_screen = park.ruling(id, "cy", :approve)
    office = park.rita.open_tab("/finds/{id}")
    park.set_disabled("cy", true)
    expect park.rita.send(from_earlier_screen) fails e and e.message.contains("disabled")
    wait(15s)
    expect office.texts(css(claimant_cards)) == [
      "flo",
      "Approve",
      "Decline",
      "cy",
      "Paused",
      "The family's account is disabled.",
      "Decline",
    ]
    office.visit("/")
    expect office.texts(css(".stats dd, .chore p, .ring")) == ["1", "1", "0", "flo", "50%"]
    office.visit("/missing")
    expect office.texts(css("tbody tr > :last-child")) == ["flo"]

    park.set_disabled("cy", false)
    office.visit("/")
    expect office.texts(css(".stats dd, .chore p, .ring"))
      == ["1", "2", "0", "cy and 1 other", "100%"]
    office.visit("/missing")
    expect office.texts(css("tbody tr > :last-child")).sorted() == ["cy", "flo"]
  })
}
