// How a withdrawn claim moves to another of its family's reports.
import test_tabs { css }
import server/scenarios { checkpoint, wait }
import ../share/details { Details }
import ./account { joined }
import ./claims
import ./main { play }
import ./news { approved, letters_to, rabbit_letters }
import ./park { Family, lost_toy, open_park, stay_at, toy_at }
import ./report { Loss }

with scenarios

test "a claim that was withdrawn under the wrong report moves to the right one" with test_tabs {
  play(() => {
    (park, ann) = (open_park(), joined("ann"))
    bear = Family.reporting(ann, Loss { ..lost_toy(park.pine), title: "Bear" })
    stays: List<report.Stay> = [stay_at(park.pine, 25, 28, site: "9")]
    rabbit = Family.reporting(ann, Loss { ..lost_toy(park.pine), title: "Rabbit", stays })
    id = park.post(toy_at(park.pine))
    teddy = park.post(toy_at(park.pine, description: "Stuffed bear"))
    bear.send_claim(id, answers: Details { color: "gray" })
    ann.send(Server.claims.withdraw(id))
    bear.send_claim(teddy)
    park.decide(teddy, "ann", :approve)

    tab = rabbit.open_report()
    expect tab.texts(css(".movable h3")) == ["Stuffed rabbit"]
    tab.click("Move the claim here: Stuffed rabbit")
    expect tab.texts(css(".movable, .own-claim h3, .outcome"))
      == ["Stuffed rabbit", "Awaiting a ranger"]
    expect bear.open_report().texts(css(".own-claim h3")) == ["Stuffed bear"]

    office = park.rita.open_tab("/finds/{id}")
    expect office.texts(css(".claimant h2")) == ["ann"]
    expect office.texts(css(".comparisons li"))[0] == "Color noted Lavender They say gray Differs"
    office.click("Lost “Rabbit”, last had Sat, Feb 27, 2027")
    expect office.texts(css(".claimant .trail li > *")) == ["Pine Flat, site 9", "Feb 25 to Feb 28"]
    expect office.count(css(".claimant .alert, .claimant .badge.warning")) == 0

    wait(1m)
    since = checkpoint()
    office.click("Approve: ann")
    wait(1m)
    expect letters_to("ann", since) == rabbit_letters(rabbit, [approved])
  })
}
