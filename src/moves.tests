// How a withdrawn claim moves to another of its family's reports.
import test_tabs { css }
import server/scenarios { checkpoint, wait }
import ../share/details { Details }
import ./account { joined }
import ./claims
import ./main { play }
import ./news { approved, letters_to, rabbit_letters }
import ./park { Family, feb, lost_toy, open_park, stay_at, toy_at }
import ./report { Loss }
import ./reports

with scenarios

test "a claim that was withdrawn under the wrong report moves to the right one" with test_tabs {
  play(() => {
    (park, ann) = (open_park(), joined("ann"))
    bear = Family.reporting(ann, Loss { ..lost_toy(park.pine), title: "Bear" })
    stays: List<report.Stay> = [stay_at(park.pine, 25, 28, site: "9")]
    rabbit = Family.reporting(ann, Loss { ..lost_toy(park.pine), title: "Rabbit", stays })
    id = park.post(toy_at(park.pine))
    teddy = park.post(toy_at(park.pine, description: "Stuffed bear"))
    bear.send_claim(id, answers: Details { color: "gray" })
    ann.send(Server.claims.withdraw(id))
    bear.send_claim(teddy)
    park.decide(teddy, "ann", :approve)

    tab = rabbit.open_report()
    expect tab.texts(css(".movable h3")) == ["Stuffed rabbit"]
    tab.click("Move the claim here: Stuffed rabbit")
    expect tab.texts(css(".movable, .own-claim h3, .outcome"))
      == ["Stuffed rabbit", "Awaiting a ranger"]
    expect bear.open_report().texts(css(".own-claim h3")) == ["Stuffed bear"]

    office = park.rita.open_tab("/finds/{id}")
    expect office.texts(css(".claimant h2")) == ["ann"]
    expect office.texts(css(".comparisons li"))[0] == "Color noted Lavender They say gray Differs"
    office.click("Lost “Rabbit”, last had Sat, Feb 27, 2027")
    expect office.texts(css(".claimant .trail li > *")) == ["Pine Flat, site 9", "Feb 25 to Feb 28"]
    expect office.count(css(".claimant .alert, .claimant .badge.warning")) == 0

    wait(1m)
    since = checkpoint()
    office.click("Approve: ann")
    wait(1m)
    expect letters_to("ann", since) == rabbit_letters(rabbit, [approved])
  })
}

type Which = first | second | too_late

// `give_another` has a ranger approve some other find for that report.
type Step =
  | withdraw
  | press(Which)
  | close(Which)
  | reopen(Which)
  | give_another(Which)
  | set_retired(Bool)
  | decline
  | reconsider

const ways_back = ".own-claim button:not(.ghost), .movable button"

// The find fits the first two reports.
test "each report that's looking and fits offers a way back to a withdrawn claim, and to no other" (
  steps: List<Step>,
) with test_tabs {
  set_time_limit(120s)
  play(() => {
    (park, ann) = (open_park(), joined("ann"))
    searches = Which.all.map(which => Family.reporting(ann, Loss {
      ..lost_toy(park.pine),
      title: "{which.name}",
      last_had: feb(if which is :too_late { 28 } else { 27 }),
    }))

    (id, tab) = (park.post(toy_at(park.pine, day: 27)), ann.open_tab("/"))
    searches[0].send_claim(id, answers: Details { color: "gray" })
    var holder = Which.first
    for step in steps.first_items(8) + [Step.withdraw] {
      {
        match step {
          :withdraw => ann.send(Server.claims.withdraw(id))
          :press(which) => {
            tab.visit("/reports/{searches[Int(which)].report_id}")
            if tab.count(css(ways_back)) > 0 {
              tab.click(css(ways_back))
              holder = which
              expect park.case(id).claimants[0].outcome is :waiting
            }
          }
          :close(which) => ann.send(Server.reports.close(searches[Int(which)].report_id))
          :reopen(which) => ann.send(Server.reports.reopen(searches[Int(which)].report_id))
          :give_another(which) => {
            other = park.post(toy_at(park.pine))
            searches[Int(which)].send_claim(other)
            park.decide(other, "ann", :approve)
          }
          :set_retired(is_retired) => park.set_retired(id, is_retired)
          :decline => park.decide(id, "ann", :decline)
          :reconsider => park.decide(id, "ann", :reconsider)
        }
      } catch e {
        expect e.kind is :invalid
      }

      shown = park.case(id)
      expect shown.claimants.map(it => "{it.trip.title} {it.agreement.lines[0].answer}")
        == ["{holder.name} gray"]
      can_return = shown.claimants[0].outcome is :withdrawn and shown.find.stage is :unclaimed
      for which in Which.all {
        search = searches[Int(which)].search()
        expect search.claimed.any(it => it.find_id == id) == (which == holder)
        tab.visit("/reports/{search.id}")
        expect (tab.count(css(ways_back)) == 1)
          == (can_return and search.is_looking and which is not :too_late)
      }
    }
  })
}
