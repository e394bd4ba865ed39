import test_tabs { BrowserTab, css }
import time
import server/scenarios { becomes_true }
import ./account { joined }
import ./main { play }
import ./park { lost_toy, open_park, toy_at }
import ./report { Stay }
import ./reports

with scenarios

fn fill_stay(tab: BrowserTab, number: Int, entries: [Str]) {
  for i, entry in entries {
    tab.type(css("[aria-label='Stay {number}'] .columns > :nth-child({i + 1}) label > *"), entry)
  }
}

test "a family enters a trip with three stops, and sees what it could have left" with test_tabs {
  play(() => {
    park = open_park()
    _ = park.post(toy_at(park.lake, description: "Too early", day: 22))
    _ = park.post(toy_at(park.lake, description: "Kite", day: 26, place: ""))
    _ = park.post(toy_at(park.pine, day: 27))
    tab = joined("ann").open_tab("/reports/new")
    tab.click("Toy or game")
    tab.type("What is it?", "Mia's rabbit")
    tab.type("When did you last have it?", "2027-02-23")
    fill_stay(tab, 1, ["Pine Flat", "14", "2027-02-24", "2027-02-28"])
    tab.click("Add another stay")
    fill_stay(tab, 2, ["Mirror Lake", "", "2027-02-21", "2027-02-20"])
    tab.click("Look for it")
    expect tab.texts(css("[aria-label='Stay 2'] .field-error"))
      == ["You can't have left before you arrived."]
    fill_stay(tab, 2, ["Mirror Lake", "", "2027-02-21", "2027-02-24"])
    tab.click("Add another stay")
    fill_stay(tab, 3, ["Pine Flat", "B2", "2027-02-19", "2027-02-21"])
    tab.click("Look for it")

    expect tab.is_visible("Toy or game, last had Tue, Feb 23, 2027")
    expect tab.texts(css(".trail strong")) == ["Pine Flat, B2", "Mirror Lake", "Pine Flat, site 14"]
    expect tab.texts(css(".trail small"))
      == ["Feb 19 to Feb 21, before it went missing", "Feb 21 to Feb 24", "Feb 24 to Feb 28"]
    expect tab.texts(css(".suggestion h3")) == ["Stuffed rabbit", "Kite"]
    expect tab.texts(css(".suggestion small"))
      == ["Found Sat, Feb 27, 2027 at Pine Flat, Site 14", "Found Fri, Feb 26, 2027 at Mirror Lake"]
    expect tab.texts(css(".suggestion .badge")) == [
      "Same site",
      "Similar description",
      "Found during the stay",
      "Found 2 days after checkout",
    ]
  })
}

test "a new find appears by itself, and can be set aside and brought back" with test_tabs {
  play(() => {
    park = open_park()
    tab = park.family("ann").report_tab()
    expect tab.count(css(".suggestion")) == 0 and tab.is_visible("Nothing new fits your trip yet.")
    _ = park.post(toy_at(park.pine))
    expect becomes_true(15s, () => tab.is_visible("Found on checkout day"))
    expect not tab.is_visible("Nothing new fits your trip yet.")
      and not tab.is_visible("Show again")
    tab.click("Not ours: Stuffed rabbit")
    expect tab.count(css(".suggestion")) == 0 and tab.has_text(css("main"), "set aside 1 find.")
    tab.click("Show again")
    tab.click("Stop looking")
    tab.click("Cancel")
    scenarios.wait(5s)
    expect tab.count(css(".suggestion")) == 1
    tab.click("Stop looking")
    tab.click("Close the report")
    expect tab.count(css(".suggestion")) == 0
    tab.click("Reopen")
    expect tab.count(css(".suggestion")) == 1

    tab.click("Edit")
    tab.click("Keys")
    tab.click("Save")
    expect tab.is_visible("Nothing new fits your trip yet.")
  })
}

test "a family removes a stay, and one that ends on the last-had day still counts" with test_tabs {
  play(() => {
    tab = joined("ann").open_tab("/reports/new")
    expect tab.has_text(css(".alert"), "haven't listed their campgrounds yet")
    _ = open_park()
    tab.reload()
    expect tab.count(css(".alert")) == 0 and not tab.is_visible("Remove stay 1")
    tab.click("Keys")
    tab.type("What is it?", "Car keys")
    tab.type("When did you last have it?", "2027-02-24")
    fill_stay(tab, 1, ["Pine Flat", "", "2027-02-21", "2027-02-24"])
    tab.click("Add another stay")
    fill_stay(tab, 2, ["Mirror Lake", "", "2027-02-24", "2027-02-26"])
    tab.click("Remove stay 2")
    tab.click("Look for it")
    expect tab.texts(css(".trail li > *")) == ["Pine Flat", "Feb 21 to Feb 24"]
  })
}

test "a stay's years are shown unless both are that of the last-had day" with test_tabs {
  (arrived, left) = (each(2025, 2026, 2027), each(2026, 2027, 2028))
  if left < arrived { return }
  play(() => {
    (park, ann) = (open_park(), joined("ann"))
    var lost = lost_toy(park.lake)
    lost.stays.push(Stay {
      id: 0,
      campground_id: park.pine,
      arrived: time.Date.of(arrived, 1, 2) else panic("that's a date"),
      left: time.Date.of(left, 1, 4) else panic("that's a date"),
    })

    tab = ann.open_tab("/reports/{ann.send(Server.reports.add(lost))}")
    dates: Text = if arrived == 2027 and left == 2027 {
      "Jan 2 to Jan 4"
    } else {
      "Jan 2, {arrived} to Jan 4, {left}"
    }

    note = if left < 2028 { ", before it went missing" } else { "" }
    expect tab.texts(css(".trail small")) == ["{dates}{note}", "Feb 26 to Feb 28"]
  })
}
