import server/scenarios
import ./account { joined }
import ./main { play }
import ./park { feb, lost_toy, march, open_park, stay_at, toy_at }

with scenarios

test "an impossible trip is refused with its reason, in a new report or an edit" {
  play(() => {
    (park, ann) = (open_park(), joined("ann"))
    good = lost_toy(park.pine)
    id = ann.send(Server.reports.add(good))
    next_week = report.Stay { ..good.stays[0], arrived: march(8), left: march(9) }
    mistakes: List<(Loss, Text)> = [
      (lost_toy("nowhere"), "don't know that campground"),
      (Loss { ..good, last_had: march(2) }, "hasn't come"),
      (Loss { ..good, last_had: march(1) }, "after you left"),
      (Loss { ..good, stays: [] }, "from 1 to 12"),
      (
        Loss { ..good, stays: List.filled_by(13, i => stay_at(park.pine, i + 1, 28)) },
        "from 1 to 12",
      ),
      (Loss { ..good, stays: [next_week] }, "hasn't come"),
      (Loss { ..good, stays: [stay_at(park.pine, 28, 27)] }, "before you arrived"),
    ]
    for (bad, reason) in mistakes {
      expect ann.send(Server.reports.add(bad)) fails e and e.message.contains(reason)
      expect ann.send(Server.reports.update(id, Edit.of(good, bad))) fails e
        and e.message.contains(reason)
    }
  })
}

test "only its family can open or change a report, and a ranger can't make one" {
  play(() => {
    park = open_park()
    toy = lost_toy(park.pine)
    id = joined("ann").send(Server.reports.add(toy))
    for other in [joined("bo"), copy park.rita] {
      expect other.send(Server.reports.loss(id)) fails e and e.kind is :not_found
      expect other.send(Server.reports.update(id, Edit.of(toy, toy))) fails e
        and e.kind is :not_found
      expect other.send(Server.reports.close(id)) fails e and e.kind is :not_found
      expect other.send(Server.reports.reopen(id)) fails e and e.kind is :not_found
    }

    expect park.rita.send(Server.reports.add(toy)) fails e and e.kind is :forbidden
  })
}

test "a family can look for twenty things at once" {
  play(() => {
    (park, ann) = (open_park(), joined("ann"))
    adding = Server.reports.add(lost_toy(park.pine))
    first = ann.send(adding)
    for _ in 2..=20 { _ = ann.send(adding) }
    expect ann.send(adding) fails e and e.message.contains("20 things already")
    ann.send(Server.reports.close(first))
    _ = ann.send(adding)
    expect ann.send(Server.reports.reopen(first)) fails e
      and e.message.contains("20 things already")
  })
}

test "a report counts toward the twenty while its claim is waiting, but not once that's approved" {
  play(() => {
    (park, cy) = (open_park(), joined("cy"))
    (id, adding) =
      (park.claimed_find(cy, toy_at(park.pine)).id, Server.reports.add(lost_toy(park.pine)))
    for _ in 2..=20 { _ = cy.send(adding) }
    expect cy.send(adding) fails e and e.message.contains("20 things already")
    park.decide(id, "cy", :approve)
    _ = cy.send(adding)
    expect cy.send(adding) fails e and e.message.contains("20 things already")
  })
}
