// A family has one try at a find, so its claim form asks before it sends anything.
import test_tabs { BrowserTab, css }
import server/scenarios
import ../share/details { Details }
import ./finds { Posting }
import ./main { play }
import ./park { Park, open_park, rabbit_details, toy_at }

with scenarios

// Posts a rabbit, and returns its id and Ann's claim form for it.
fn open_form(park: Park, withheld: Details) -> (Text, BrowserTab) {
  id = park.post(Posting { ..toy_at(park.pine), withheld })
  tab = park.family("ann").open_report()
  tab.click("Claim: Stuffed rabbit")
  (id, tab)
}

fn question(tab: BrowserTab) -> List<Text> { tab.texts(css("dialog h2, dialog p")) }

fn question_about(answered: Int) -> List<Text> {
  [
    "Send your claim?",
    "You've answered {answered} of the 5 questions. Your answers can't be changed afterward.",
  ]
}

fn answers_seen_by_rangers(park: Park, id: Str) -> List<List<Text>> {
  park.case(id).claimants.map(it => {
    it.agreement.lines.map(line => Text(line.answer)).filter(answer => not answer.is_blank())
  })
}

test "Enter doesn't spend a family's try, and what it's asked doesn't depend on what was noted"
    with test_tabs {
  play(() => {
    park = open_park()
    (id, tab) = open_form(park, each(rabbit_details, Details { wear: "One eye" }))
    tab.type("What color is it?", "Lavender")
    tab.press_in("What color is it?", "enter")
    expect answers_seen_by_rangers(park, id) == []
    expect question(tab) == question_about(1)
    tab.click("Go back")
    expect tab.value("What color is it?") == "Lavender"

    tab.type("What brand or make is it?", "Jellycat")
    tab.click("Send our claim")
    expect question(tab) == question_about(2) and answers_seen_by_rangers(park, id) == []
    tab.click("Yes, send it")
    expect answers_seen_by_rangers(park, id) == [["Lavender", "Jellycat"]]
    expect tab.texts(css(".outcome")) == ["Awaiting a ranger"]
  })
}
