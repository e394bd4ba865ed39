import calls { Edit }
import test_tabs { css }
import time
import server/scenarios
import ./account { joined }
import ./desk
import ./event
import ./main { play }
import ./park { Family, lost_toy, open_park, toy_at }
import ./reports
import ./find
import ./report

with scenarios

test "a ranger sees the best claim first, and a claimant can't look" {
  play(() => {
    park = open_park()
    (bo, ann, id) = (park.family("bo"), park.family("ann"), park.post(toy_at(park.pine)))
    bo.send_claim(id, answers: Details { color: "Purple" })
    bo.send_claim(park.post(toy_at(park.pine)))
    ann.send_claim(id)
    listed = park.case(id).claimants
    expect listed.map(it => "{it.email} {it.agreement.percent}")
      == ["ann@example.com 100", "bo@example.com 16"]
    expect listed[0].other_claims == [] and listed[1].other_claims == [:waiting]
    expect ann.client.send(Server.cases.one(id)) fails e and e.kind is :forbidden
  })
}

test "of two equal claims the first that was sent leads, even once it's withdrawn and sent again"
    with test_tabs {
  play(() => {
    park = open_park()
    (ann, bo, id) = (park.family("ann"), park.family("bo"), park.post(toy_at(park.pine)))
    for family in [copy bo, copy ann] {
      family.send_claim(id)
      scenarios.wait(1m)
    }

    expect park.case(id).claimants.map(it => copy it.name) == ["bo", "ann"]
    bo.withdraw_claim(id)
    expect park.case(id).claimants.map(it => copy it.name) == ["ann", "bo"]
    bo.renew_claim(id)
    expect park.case(id).claimants.map(it => copy it.name) == ["bo", "ann"]
    expect park.rita.open_tab("/").texts(css(".chore p")) == ["bo and 1 other"]
  })
}

test "a claim keeps the trip that it was sent with, and is flagged if the find stops fitting" {
  play(() => {
    park = open_park()
    (ann, toy) = (park.family("ann"), toy_at(park.pine))
    id = park.post(toy)
    ann.send_claim(id)
    _ = ann.client.send(
      Server.reports.update(ann.report_id, Edit.of(lost_toy(park.pine), lost_toy(park.lake)))
    )
    expect park.case(id).claimants[0].trip.stops[0].campground == "Pine Flat"
    expect park.case(id).claimants[0].clues is not none

    as_keys = finds.Posting { ..toy, notice: find.Notice { ..toy.notice, kind: :keys } }
    expect park.rita.send(Server.finds.update(id, Edit.of(toy, as_keys))) fails e
      and e.message.contains("can't change")
    _ = park.rita.send(Server.finds.update(id, Edit.of(toy, toy_at(park.pine, day: 20))))
    expect park.case(id).claimants[0].clues is none
  })
}

test "a bottle's owner leads a family that guessed, and claimed first" with test_tabs {
  play(() => {
    park = open_park()
    (bo, ann) = (park.family("bo"), park.family("ann"))
    withheld = Details { brand: "Hydro Flask", marking: "Mia written on the inside lid" }
    id = park.post(finds.Posting { ..toy_at(park.pine, description: "Water bottle"), withheld })
    bo.send_claim(id, answers: Details {
      brand: "Yeti or Hydro Flask",
      marking: "Leo written on the inside lid",
    })

    ann.send_claim(id, answers: Details { ..withheld, brand: "Hydroflask" })

    tab = park.rita.open_tab("/finds/{id}")
    expect tab.texts(css(".ring, .claimant h2, .comparisons .status"))
      == ["100%", "ann", "Agrees", "Agrees", "50%", "bo", "Close", "Close"]
    tab.visit("/")
    expect tab.texts(css(".chore p, .ring")) == ["ann and 1 other", "100%"]
  })
}

test "an owner who slips by a letter leads a stranger who knows the brand" with test_tabs {
  play(() => {
    park = open_park()
    lost = report.Loss { ..lost_toy(park.pine), kind: :clothing, title: "Hoodie" }
    (ann, bo) = (Family.reporting(joined("ann"), lost), Family.reporting(joined("bo"), lost))
    id = park.post(finds.Posting {
      notice: find.Notice {
        ..toy_at(park.pine).notice,
        kind: :clothing,
        description: "Child's hoodie",
      },
      withheld: Details { color: "Navy", brand: "Adidas", marking: "Marcus" },
    })

    bo.send_claim(id, answers: Details { color: "Blue", brand: "Adidas", marking: "Leo" })
    ann.send_claim(id, answers: Details { color: "Navy", brand: "Addidas", marking: "Markus" })
    tab = park.rita.open_tab("/finds/{id}")
    expect tab.texts(css(".ring, .claimant h2")) == ["100%", "ann", "50%", "bo"]
    tab.visit("/")
    expect tab.texts(css(".chore p, .ring")) == ["ann and 1 other", "100%"]
  })
}

test "the longest details, in the shortest words, are scored on both screens" {
  play(() => {
    park = open_park()
    (ann, toy) = (park.family("ann"), toy_at(park.pine, description: "b ".repeat(50)))
    id = park.post(finds.Posting { ..toy, withheld: every_detail("b ".repeat(59) + "c.") })
    ann.send_claim(id, answers: every_detail("c-" + "b.".repeat(59)))
    expect park.case(id).claimants[0].agreement.percent == 100
    expect park.rita.send(Server.desk.today()).to_decide.map(it => it.percent) == [100]
  })
}

fn every_detail(text: Str) -> Details {
  Details { color: text, brand: text, marking: text, wear: text, special: text }
}

test "a ranger is warned once a family has been given another find for the same item"
    with test_tabs {
  play(() => {
    park = open_park()
    (ann, toy) = (park.family("ann"), toy_at(park.pine))
    (shown, given, declined) = (park.post(toy), park.post(toy), park.post(toy))
    for id in [shown, given, declined] { ann.send_claim(id) }
    park.decide(declined, "ann", :decline)
    tab = park.rita.open_tab("/finds/{shown}")
    expect tab.texts(css(".claimant .badge.warning")) == ["Also claimed 2 other finds"]
    expect tab.texts(css(".claimant .alert")) == []

    warning = "They've already been given another find for this lost item."
    for ruling in [event.Ruling.approve, :undo_approval, :approve, :hand_over] {
      park.decide(given, "ann", ruling)
      tab.reload()
      expect tab.is_visible(warning) == (ruling is not :undo_approval)
    }

    // The find that they were given is no reason for a warning on its own screen.
    tab.visit("/finds/{given}")
    expect tab.texts(css(".outcome")) == ["Back home"] and not tab.is_visible(warning)
  })
}

type Move = rule(event.Ruling) | withdraw | renew | set_retired(Bool)

data Step { is_on_other_find: Bool, is_by_bo: Bool, move: Move }

// A family's other claims only matter to a decision once one of them is approved.
fn grounds(shown: Case, any_version: Version) -> Case {
  var kept = Case { ..shown, version: any_version }
  for edit it in kept.claimants {
    is_warned = it.other_claims.any(other => other is :approved | :collected)
    it.other_claims = if is_warned { [:approved] } else { [] }
  }

  kept
}

test "a screen goes stale just when something that it shows for a decision changes" (
  steps: List<Step>,
) {
  set_time_limit(120s)
  play(() => {
    park = open_park()
    ((ann, bo, watched), other) = (park.contested_find(), park.post(toy_at(park.pine)))
    ann.send_claim(other)
    bo.send_claim(other)
    for step in steps.first_items(12) {
      (before, id) = (park.case(watched), if step.is_on_other_find { other } else { watched })
      (name, family) = if step.is_by_bo { ("bo", copy bo) } else { ("ann", copy ann) }
      {
        match step.move {
          :rule(ruling) => park.decide(id, name, ruling)
          :withdraw => family.withdraw_claim(id)
          :renew => family.renew_claim(id)
          :set_retired(is_retired) => park.set_retired(id, is_retired)
        }
      } catch e {
        expect e.kind is :invalid
      }

      after = park.case(watched)
      is_unchanged = grounds(after, after.version) == grounds(before, after.version)
      expect (after.version == before.version) == is_unchanged
    }
  })
}

test "a stay that runs for years doesn't pass for a weekend" with test_tabs {
  play(() => {
    (park, client) = (open_park(), joined("ann"))
    var lost = lost_toy(park.pine)
    lost.stays[0].arrived = time.Date.of(2020, 2, 26) else panic("that's a date")
    lost.stays[0].left = time.Date.of(2099, 2, 28) else panic("that's a date")
    id = park.post(toy_at(park.pine))
    Family { report_id: client.send(Server.reports.add(lost)), client }.send_claim(id)
    tab = park.rita.open_tab("/finds/{id}")
    tab.click(css(".claimant summary"))
    expect tab.texts(css(".claimant .trail small")) == ["Feb 26, 2020 to Feb 28, 2099"]
  })
}

test "a claim's card says whose it is, and what speaks for and against it" with test_tabs {
  play(() => {
    park = open_park()
    ((_, _, id), toy) = (park.contested_find(), toy_at(park.pine))
    tab = park.rita.open_tab("/finds/{id}")
    expect tab.texts(css(".withheld dt")) == ["Color", "Brand", "Markings"]
    expect tab.texts(css(".claimant .lead small")).map(it => Text(it.cut(',').0))
      == ["ann@example.com", "bo@example.com"]
    expect tab.texts(css(".ring.success")) == ["100%"] and tab.texts(css(".ring.danger")) == ["16%"]
    expect tab.texts(css(".status.success")) == ["Agrees", "Agrees", "Agrees"]
    expect tab.texts(css(".claimant summary"))[0] == "Lost “Toy rabbit”, last had Sat, Feb 27, 2027"
    expect tab.texts(css(".claimant button")) == ["Approve", "Decline", "Approve", "Decline"]
    expect not tab.is_visible("Nobody has claimed it yet.") and tab.count(css(".badge.danger")) == 0

    _ = park.rita.send(Server.finds.update(id, Edit.of(toy, toy_at(park.pine, day: 26))))
    tab.reload()
    expect tab.count(css(".badge.danger", text: "No longer fits their trip")) == 2
  })
}
