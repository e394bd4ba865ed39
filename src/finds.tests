import test_tabs { css }
import server/scenarios { kill, start }
import ../share/details { Detail }
import ./account { joined }
import ./find { Description, Place }
import ./main { play }
import ./park { Park, march, open_park, toy_at, wait_until }

with scenarios

test "a find is posted once, even if it's sent again after the server is killed" {
  play(() => {
    park = open_park()
    same_call = park.rita.with_header("idempotency-key", "k1")
    id = same_call.send(Server.finds.post(toy_at(park.pine)))
    kill()
    start([])
    expect same_call.send(Server.finds.post(toy_at(park.pine))) == id
    expect park.rita.send(Server.finds.list()).size == 1
    expect park.rita.send(Server.finds.posting(id)) == toy_at(park.pine)
  })
}

test "a mistake is refused with its reason, in a new find or an edit" {
  play(() => {
    park = open_park()
    good = toy_at(park.pine)
    id = park.post(good)
    mistakes: List<(Posting, Text)> = [
      (toy_at("nowhere"), "don't know that campground"),
      (toy_at(park.pine, description: "Lavender rabbit"), "gives away the color"),
      (toy_at(park.pine, description: "Jelly Cat rabbit"), "gives away the brand"),
      (
        Posting {
          ..toy_at(park.pine, description: "Arcteryx jacket"),
          withheld: Details { brand: "Arc'teryx" },
        },
        "gives away the brand",
      ),
      (Posting { ..good, withheld: Details { color: " " } }, "at least one detail"),
      (Posting { ..good, notice: Notice { ..good.notice, found_on: march(2) } }, "hasn't come"),
    ]
    for (bad, reason) in mistakes {
      expect park.post(bad) fails e and e.message.contains(reason)
      expect park.rita.send(Server.finds.update(id, Edit.of(good, bad))) fails e
        and e.message.contains(reason)
    }
  })
}

test "a day has come once it has begun anywhere, which is at 10:00 UTC on the day before" {
  play(() => {
    park = open_park()
    var second = toy_at(park.pine), third = toy_at(park.pine)
    (second.notice.found_on, third.notice.found_on) = (march(2), march(3))
    wait_until(1, time_of_day: 9h + 59m)
    expect park.post(second) fails e and e.message == "That day hasn't come yet."
    wait_until(1, time_of_day: 10h)
    _ = park.post(second)
    expect park.post(third) fails e and e.message == "That day hasn't come yet."
  })
}

fn marked(park: Park, marking: Detail, description: Description, place: Place) -> Posting {
  Posting {
    ..toy_at(park.pine, description: description, place: place),
    withheld: Details { marking },
  }
}

// Expects it to be refused both as a new find and as a correction, and to change nothing.
fn expect_given_away(park: Park, bad: Posting) {
  good = Posting {
    ..toy_at(park.pine, description: "Thing", place: "Locker room"),
    withheld: bad.withheld,
  }

  id = park.post(good)
  listed = park.rita.send(Server.finds.list())
  expect park.post(bad) fails e and e.message.contains("gives away the markings")
  expect park.rita.send(Server.finds.update(id, Edit.of(good, bad))) fails e
    and e.message.contains("gives away the markings")
  expect park.rita.send(Server.finds.posting(id)) == good
  expect park.rita.send(Server.finds.list()) == listed
}

test "the description and the spot can't spell out a detail between them" {
  play(() => {
    park = open_park()
    expect_given_away(park, marked(park, "Mia Smith", "Bottle marked Mia", "Smith cabin"))
    _ = park.post(marked(park, "Mia Smith", "Bottle marked Mia", "Beach"))
    _ = park.post(marked(park, "Mia Smith", "Bottle", "Smith cabin"))
  })
}

test "a withheld number can't be in the spot, unless it's just the site's number" {
  play(() => {
    park = open_park()
    expect_given_away(park, marked(park, "555 0123", "Keys", "Under a note saying 555 0123"))
    expect_given_away(park, marked(park, "555 0123", "Keys", "555 0123"))
    expect_given_away(park, marked(park, "4417", "Keys", "Locker key 4417"))
    expect_given_away(park, marked(park, "4417", "Keys", "Site 12, locker 4417"))
    expect_given_away(park, marked(park, "4417", "Keys", "Locker 4417"))
    _ = park.post(marked(park, "12", "Keys", "Site 12"))
    _ = park.post(marked(park, "12", "Keys", "12"))
    _ = park.post(marked(park, "4417", "Keys", "Locker room"))
  })
}

test "a withheld symbol or little word can't be in the description, but punctuation may" {
  play(() => {
    park = open_park()
    expect_given_away(park, marked(park, "∞", "Necklace with ∞ charm", "Beach"))
    expect_given_away(park, marked(park, "$", "Hat with a $ on it", "Beach"))
    expect_given_away(park, marked(park, "A", "Letter A necklace", "Beach"))
    expect_given_away(park, marked(park, "A", "A T-shirt", "Beach"))
    expect_given_away(park, marked(park, "On", "On running shoes", "Beach"))
    expect_given_away(park, marked(park, "A ♥", "Necklace with ♥ charm", "Beach"))
    _ = park.post(marked(park, "∞", "Necklace with a charm", "Beach"))
    _ = park.post(marked(park, "A", "Necklace", "Beach"))
    _ = park.post(marked(park, "On", "Running shoes", "Beach"))
    _ = park.post(marked(park, "-", "T-shirt", "Beach"))
  })
}

test "one ranger's edit doesn't undo another's" {
  play(() => {
    park = open_park()
    first = toy_at(park.pine)
    id = park.post(first)
    _ = park.head.send(Server.finds.update(id, Edit.of(first, toy_at(park.lake))))
    late = Edit.of(first, toy_at(park.pine, day: 27))
    expect park.rita.send(Server.finds.update(id, late)) fails e and e.code == "changed_elsewhere"
    expect park.rita.send(Server.finds.posting(id)) == toy_at(park.lake)
  })
}

test "a family can't list, open, post or edit finds" {
  play(() => {
    (park, ann) = (open_park(), joined("ann"))
    toy = toy_at(park.pine)
    id = park.post(toy)
    expect ann.send(Server.finds.list()) fails e and e.kind is :forbidden
    expect ann.send(Server.finds.posting(id)) fails e and e.kind is :forbidden
    expect ann.send(Server.finds.post(toy)) fails e and e.kind is :forbidden
    expect ann.send(Server.finds.update(id, Edit.of(toy, toy))) fails e and e.kind is :forbidden
  })
}

test "a ranger posts a find, is stopped from giving it away, and corrects it" with test_tabs {
  play(() => {
    tab = open_park().rita.open_tab("/finds")
    expect tab.is_visible("Nothing has been posted yet.")
    tab.click("Post a find")
    tab.click("Clothing")
    tab.type("Public description", "Yellow rain jacket")
    tab.type("Campground", "Pine Flat")
    tab.type("Site or spot", "Showers")
    tab.type("What color is it?", "yellow")
    tab.click("Post this find")
    expect tab.is_visible("What families will see gives away the color. Leave that out.")
    tab.type("Public description", "Rain jacket")
    tab.click("Post this find")

    expect tab.is_visible("Found Mon, Mar 1, 2027 at Pine Flat, Showers")
    tab.click("Edit")
    expect tab.value("Found on") == "2027-03-01" and tab.value("What color is it?") == "yellow"
    tab.type("Found on", "2027-02-27")
    tab.click("Save")
    tab.visit("/finds")
    expect tab.texts(css("tbody tr > *"))
      == ["Rain jacket", "Clothing", "Pine Flat", "Showers", "Feb 27, 2027", "On the shelf"]
  })
}

test "each detail is saved under its own question, and none is kept on the device" with test_tabs {
  play(() => {
    tab = open_park().rita.open_tab("/finds/new")
    tab.click("Keys")
    entries = [
      ("What color is it?", "Brass"),
      ("What brand or make is it?", "Yale"),
      ("Does it have a name, a sticker or a pattern?", "Stars"),
      ("Is it worn, damaged or mended anywhere?", "Bent"),
      ("What else is on the ring?", "A whistle"),
    ]
    for (question, answer) in entries { tab.type(question, answer) }
    scenarios.wait(5s)
    tab.reload()
    tab.click("Keys")
    for (question, _) in entries { expect tab.value(question) == "" }

    tab.type("Public description", "Bunch of keys")
    tab.type("Campground", "Pine Flat")
    for (question, answer) in entries { tab.type(question, answer) }
    tab.click("Post this find")
    expect tab.texts(css(".withheld dl > *")) == [
      "Color", "Brass", "Brand", "Yale", "Markings", "Stars", "Wear", "Bent", "Particulars",
      "A whistle",
    ]
    expect tab.is_visible("Nobody has claimed it yet.")
  })
}

test "the finds are listed latest first, each with how far it has got" with test_tabs {
  play(() => {
    park = open_park()
    (ann, bo) = (park.family("ann"), park.family("bo"))
    ball = park.post(toy_at(park.pine, description: "Ball", day: 27))
    doll = park.post(toy_at(park.pine, description: "Doll"))
    _ = park.post(toy_at(park.pine, description: "Kite", day: 25))
    park.set_retired(park.post(toy_at(park.pine, description: "Drum", day: 26)), true)
    ann.send_claim(ball)
    bo.send_claim(doll)
    park.decide(doll, "bo", :approve)
    tab = park.rita.open_tab("/finds")
    expect tab.texts(css("tbody a, tbody .badge")) == [
      "Doll", "Awaiting pickup", "Ball", "Needs a decision", "Drum", "Retired", "Kite",
      "On the shelf",
    ]
    tab.click("Ball")
    expect tab.address() == "/finds/{ball}"
  })
}
