// How a withdrawn claim moves to another of its family's reports.
import calls
import tasks
import test_tabs { css }
import server/scenarios { checkpoint, wait }
import ../share/details { Details }
import ./account { joined }
import ./claims
import ./main { play }
import ./news { approved, letters_to, rabbit_letters }
import ./park { Family, feb, lost_toy, open_park, stay_at, toy_at }
import ./report { Loss }
import ./reports
import ./suggestions
import ./family_claim

with scenarios

test "a claim that was withdrawn under the wrong report moves to the right one" with test_tabs {
  play(() => {
    (park, ann) = (open_park(), joined("ann"))
    bear = Family.reporting(ann, Loss { ..lost_toy(park.pine), title: "Bear" })
    stays: List<report.Stay> = [stay_at(park.pine, 25, 28, site: "9")]
    rabbit = Family.reporting(ann, Loss { ..lost_toy(park.pine), title: "Rabbit", stays })
    id = park.post(toy_at(park.pine))
    teddy = park.post(toy_at(park.pine, description: "Stuffed bear"))
    bear.send_claim(id, answers: Details { color: "gray" })
    bear.withdraw_claim(id)
    bear.send_claim(teddy)
    park.decide(teddy, "ann", :approve)

    tab = rabbit.report_tab()
    expect tab.texts(css(".movable h3")) == ["Stuffed rabbit"]
    tab.click("Move the claim here: Stuffed rabbit")
    expect tab.texts(css(".movable, .own-claim h3, .outcome"))
      == ["Stuffed rabbit", "Awaiting a ranger"]
    expect bear.report_tab().texts(css(".own-claim h3")) == ["Stuffed bear"]

    office = park.rita.open_tab("/finds/{id}")
    expect office.texts(css(".claimant h2")) == ["ann"]
    expect office.texts(css(".comparisons li"))[0] == "Color noted Lavender They say gray Differs"
    office.click("Lost “Rabbit”, last had Sat, Feb 27, 2027")
    expect office.texts(css(".claimant .trail li > *")) == ["Pine Flat, site 9", "Feb 25 to Feb 28"]
    expect office.count(css(".claimant .alert, .claimant .badge.warning")) == 0

    wait(1m)
    since = checkpoint()
    office.click("Approve: ann")
    wait(1m)
    expect letters_to("ann", since) == rabbit_letters(rabbit, [approved])
  })
}

test "a claim that closing withdrew can move, but only to a report of theirs that the find fits" {
  play(() => {
    park = open_park()
    (ed, bo, doll) = (park.family("ed"), park.family("bo"), park.post(toy_at(park.pine, day: 27)))
    ed.send_claim(doll)
    ed.close_report()
    in_time = Family.reporting(ed.client, Loss { ..lost_toy(park.pine), last_had: feb(26) })
    too_late = Family.reporting(ed.client, Loss { ..lost_toy(park.pine), last_had: feb(28) })
    expect in_time.offers() == [doll] and too_late.offers() + ed.offers() + bo.offers() == []
    expect too_late.move_claim(doll) fails e and e.message.contains("doesn't fit")
    expect ed.client.send(Server.claims.move(bo.report_id, doll)) fails e
      and e.message.contains("no such report")
    expect bo.move_claim(doll) fails e and e.message.contains("haven't claimed")
    expect ed.move_claim(doll) fails e and e.message.contains("already under")

    in_time.move_claim(doll)
    ed.reopen_report()
    for outcome in [family_claim.Outcome.waiting, :declined] {
      if outcome is :declined { park.decide(doll, "ed", :decline) }
      expect in_time.outcomes() == [outcome] and ed.outcomes() == []
      expect ed.offers() + in_time.offers() + too_late.offers() == []
      expect ed.move_claim(doll) fails e and e.message.contains("you've withdrawn")
    }
  })
}

test "a report that had set the find aside still offers to take its claim over" {
  play(() => {
    (park, ann) = (open_park(), joined("ann"))
    bear = Family.reporting(ann, Loss { ..lost_toy(park.pine), title: "Bear" })
    bunny = Family.reporting(ann, Loss { ..lost_toy(park.pine), title: "Bunny" })
    id = park.post(toy_at(park.pine))
    ann.send(Server.suggestions.dismiss(bunny.report_id, id))
    bear.send_claim(id)
    bear.withdraw_claim(id)
    expect bunny.offers() == [id]
    bunny.move_claim(id)
    expect bunny.outcomes() == [:waiting] and bear.outcomes() == []
  })
}

test "rangers see the trip as it was at the move, and can't decide from a screen with an older one" {
  play(() => {
    park = open_park()
    (ann, id, lost) = (park.family("ann"), park.post(toy_at(park.pine)), lost_toy(park.pine))
    other = Family.reporting(ann.client, lost)
    ann.send_claim(id)
    stale = park.ruling(id, "ann", :approve)
    bunny = Loss { ..lost, title: "Bunny" }
    _ = ann.client.send(Server.reports.update(ann.report_id, calls.Edit.of(lost, bunny)))
    for search in [other, ann] {
      ann.withdraw_claim(id)
      search.move_claim(id)
      expect park.rita.send(stale) fails e and e.code == "changed_elsewhere"
    }

    _ = ann.client.send(Server.reports.update(ann.report_id, calls.Edit.of(bunny, lost)))
    expect park.case(id).claimants.map(it => copy it.trip.title) == ["Bunny"]
  })
}

test "two reports take a claim over at once, and exactly one gets it" {
  play(() => {
    park = open_park()
    (ann, id) = (park.family("ann"), park.post(toy_at(park.pine)))
    others = List.filled_by(2, _ => Family.reporting(ann.client, lost_toy(park.pine)))
    ann.send_claim(id)
    ann.withdraw_claim(id)
    simulate(only: [], () => {
      worked = tasks.map_index(2, i => {
        ann.client.post_call(Server.claims.move(others[i].report_id, id)).status() == 200
      })

      expect worked[0] != worked[1] and ann.outcomes() == []
      expect others.map(it => it.outcomes() == [:waiting]) == worked
    })
  })
}

type Which = first | second | too_late

// `give_another` has a ranger approve some other find for that report.
type Step =
  | withdraw
  | press(Which)
  | close(Which)
  | reopen(Which)
  | give_another(Which)
  | set_retired(Bool)
  | decline
  | reconsider

const ways_back = ".own-claim button:not(.ghost), .movable button"

// The find fits the first two reports.
test "each report that's looking and fits offers a way back to a withdrawn claim, and to no other" (
  steps: List<Step>,
) with test_tabs {
  set_time_limit(120s)
  play(() => {
    (park, ann) = (open_park(), joined("ann"))
    searches = Which.all.map(which => Family.reporting(ann, Loss {
      ..lost_toy(park.pine),
      title: "{which.name}",
      last_had: feb(if which is :too_late { 28 } else { 27 }),
    }))

    (id, tab) = (park.post(toy_at(park.pine, day: 27)), ann.open_tab("/"))
    searches[0].send_claim(id, answers: Details { color: "gray" })
    var holder = Which.first
    for step in steps.first_items(8) + [Step.withdraw] {
      {
        match step {
          :withdraw => searches[Int(holder)].withdraw_claim(id)
          :press(which) => {
            tab.visit("/reports/{searches[Int(which)].report_id}")
            if tab.count(css(ways_back)) > 0 {
              tab.click(css(ways_back))
              holder = which
              expect park.case(id).claimants[0].outcome is :waiting
            }
          }
          :close(which) => searches[Int(which)].close_report()
          :reopen(which) => searches[Int(which)].reopen_report()
          :give_another(which) => {
            other = park.post(toy_at(park.pine))
            searches[Int(which)].send_claim(other)
            park.decide(other, "ann", :approve)
          }
          :set_retired(is_retired) => park.set_retired(id, is_retired)
          :decline => park.decide(id, "ann", :decline)
          :reconsider => park.decide(id, "ann", :reconsider)
        }
      } catch e {
        expect e.kind is :invalid
      }

      shown = park.case(id)
      expect shown.claimants.map(it => "{it.trip.title} {it.agreement.lines[0].answer}")
        == ["{holder.name} gray"]
      (is_withdrawn, is_held) =
        (shown.claimants[0].outcome is :withdrawn, shown.find.stage is :unclaimed)
      for which in Which.all {
        search = searches[Int(which)].search()
        expect search.claimed.any(it => it.find_id == id) == (which == holder)
        tab.visit("/reports/{search.id}")
        expect (tab.count(css(ways_back)) == 1)
          == (is_withdrawn and is_held and search.is_looking and which is not :too_late)
      }
    }
  })
}
