import test_tabs { css }
import server/private_rows { Private }
import server/scenarios
import ../share/details
import ./account { joined, signed_in }
import ./main { play }
import ./park { feb, lost_toy, open_park, stay_at, toy_at }
import ./report { Loss }
import ./reports
import ./find

with scenarios

test "a new desk says what to do first" with test_tabs {
  play(() => {
    tab = signed_in("admin").open_tab("/")
    expect tab.texts(css(".stats dd")) == ["0", "0", "0"]
      and tab.is_visible("No claims are waiting.")
    tab.click("adds a campground")
    expect tab.address() == "/campgrounds"
    expect open_park().rita.open_tab("/").count(css(".alert")) == 0
  })
}

test "the desk counts and lists what's waiting" with test_tabs {
  play(() => {
    park = open_park()
    (_, _, rabbit) = park.contested_find()
    (cy, di) = (park.family("cy"), park.family("di"))
    cy.send_claim(rabbit)
    park.decide(rabbit, "cy", :decline)
    (kite, ball) = (park.post(toy_at(park.pine, description: "Kite")), park.post(toy_at(park.pine)))
    cy.send_claim(kite, answers: details.Details { color: "Lavender" })
    park.decide(kite, "cy", :approve)
    di.send_claim(ball)
    park.decide(ball, "di", :approve)
    park.decide(ball, "di", :hand_over)
    for _ in 1..=2 { _ = park.post(toy_at(park.lake)) }

    tab = park.rita.open_tab("/")
    expect tab.texts(css(".stats dd")) == ["3", "2", "1"]
    expect tab.texts(css("section h2, .chore h3, .chore p, .ring")) == [
      "Claims to decide", "Stuffed rabbit", "ann and 1 other", "100%", "Awaiting pickup", "Kite",
      "cy", "33%", "To ship",
    ]
    expect tab.texts(css(".chore small"))
      == ["Pine Flat, Site 14", "Pine Flat, Site 14", "Collect by Mon, Mar 15, 2027"]
    tab.click(css(".chore h3", text: "Kite"))
    expect tab.address() == "/finds/{kite}"
  })
}

test "rangers see where to look for what's still missing, and families don't" with test_tabs {
  play(() => {
    (park, ann) = (open_park(), joined("ann"))
    var lost = lost_toy(park.pine)
    ann.send(Server.reports.close(ann.send(Server.reports.add(lost))))
    lost.stays.push(stay_at(park.lake, 24, 26))
    _ = ann.send(Server.reports.add(lost))
    expect park.rita.open_tab("/missing").texts(css("tbody tr > *"))
      == ["Toy rabbit", "Toy or game", "Pine Flat, site 14", "Feb 27, 2027", "ann"]
    expect ann.send(Server.desk.missing()) fails e and e.kind is :forbidden
    expect ann.send(Server.desk.today()) fails e and e.kind is :forbidden
  })
}

test "the things that went missing last are listed first" with test_tabs {
  play(() => {
    (park, ann) = (open_park(), joined("ann"))
    for day in [27, 28, 26] {
      _ = ann.send(Server.reports.add(Loss { ..lost_toy(park.pine), last_had: feb(day) }))
    }

    expect park.rita.open_tab("/missing").texts(css("tbody tr > :nth-child(4)"))
      == ["Feb 28, 2027", "Feb 27, 2027", "Feb 26, 2027"]
  })
}

test "each role is offered its own screens and buttons" with test_tabs {
  play(() => {
    (park, ann) = (open_park(), joined("ann"))
    expect ann.open_tab("/").texts(css("nav a")) == ["Our items"]
    for (ranger, is_head) in [(copy park.rita, false), (copy park.head, true)] {
      tab = ranger.open_tab("/campgrounds")
      expect tab.texts(css("nav a")) == ["Desk", "Finds", "Missing", "Campgrounds", "People"]
      expect tab.is_visible("Edit Pine Flat") == is_head
      tab.click("People")
      expect tab.is_visible("Make ann@example.com a ranger") == is_head
    }
  })
}

test "the first link in the bar leads back to the first screen" with test_tabs {
  play(() => {
    for (client, link) in [(open_park().rita, "Desk"), (joined("ann"), "Our items")] {
      tab = client.open_tab("/account")
      tab.click(link)
      expect tab.address() == "/" and tab.texts(css("nav [aria-current]")) == [link]
    }
  })
}

// Codes are random, so a scene can't give two finds the same one.
test "finds that have the same code are all listed" {
  var db = State {}, all = List<Chore>()
  for (id, number) in [("a", 4_207), ("b", 4_208), ("c", 4_207), ("d", 4_207)] {
    code = Private("ann", approval.Code { number })
    db.finds.put(id, find.Find { notice: toy_at("pine").notice, status: :promised("ann") })
    db.approvals.put(id, approval.Approval { code, collect_by: feb(28) })
    listed = ListedFind {
      id,
      description: "Kite",
      kind: :toy,
      campground: "Pine Flat",
      place: "",
      found_on: feb(1),
      stage: :promised,
    }

    all.push(Chore { find: listed, family: "Ann", percent: 0, rival_count: 0, deadline: none })
  }

  whole = Desk {
    to_decide: [],
    to_hand_over: all[..3],
    to_ship: all[3..],
    shelf_count: 0,
    missing_count: 0,
    returned_count: 0,
    has_campgrounds: true,
  }

  left = narrowed(db, whole, "004207")
  expect left.to_hand_over == [all[0], all[2]] and left.to_ship == [all[3]]
}
