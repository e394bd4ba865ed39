// A family has one try at a find, so its claim form asks before it sends anything.
import test_tabs { BrowserTab, css }
import server/scenarios
import ../share/details { Details, Topic }
import ./finds { Posting }
import ./main { play }
import ./park { Park, open_park, rabbit_details, toy_at }

with scenarios

// Posts a rabbit, and returns its id and Ann's claim form for it.
fn open_form(park: Park, withheld: Details) -> (Text, BrowserTab) {
  id = park.post(Posting { ..toy_at(park.pine), withheld })
  tab = park.family("ann").report_tab()
  tab.click("Claim: Stuffed rabbit")
  (id, tab)
}

fn question(tab: BrowserTab) -> List<Text> { tab.texts(css("dialog h2, dialog p")) }

fn question_about(answered: Int) -> List<Text> {
  [
    "Send your claim?",
    "You've answered {answered} of the 5 questions. Your answers can't be changed afterward.",
  ]
}

fn answers_seen_by_rangers(park: Park, id: Str) -> List<List<Text>> {
  park.case(id).claimants.map(it => {
    it.agreement.lines.map(line => Text(line.answer)).filter(answer => not answer.is_blank())
  })
}

test "Enter doesn't spend a family's try, and what it's asked doesn't depend on what was noted"
    with test_tabs {
  play(() => {
    park = open_park()
    (id, tab) = open_form(park, each(rabbit_details, Details { wear: "One eye" }))
    tab.type("What color is it?", "Lavender")
    tab.press_in("What color is it?", "enter")
    expect answers_seen_by_rangers(park, id) == []
    expect question(tab) == question_about(1)
    tab.click("Go back")
    expect tab.value("What color is it?") == "Lavender"

    tab.type("What brand or make is it?", "Jellycat")
    tab.click("Send our claim")
    expect question(tab) == question_about(2) and answers_seen_by_rangers(park, id) == []
    tab.click("Yes, send it")
    expect answers_seen_by_rangers(park, id) == [["Lavender", "Jellycat"]]
    expect tab.texts(css(".outcome")) == ["Awaiting a ranger"]
  })
}

type Typing = nothing | spaces | answer
type Sending = button | enter_in(Topic)
type Retreat = go_back | escape | enter_again

test "however the form is filled in and sent, it counts the answers, and going back keeps them" (
  typing: [Typing; 5],
  sending: Sending,
  retreat: Retreat,
) with test_tabs {
  play(() => {
    park = open_park()
    (id, tab) = open_form(park, rabbit_details)
    labels = Topic.all.map(topic => topic.question(:toy))
    typed: List<Text> = List.filled_by(5, i => match typing[i] {
      :nothing => ""
      :spaces => "  "
      :answer => "Answer {i}"
    })

    for i, label in labels { tab.type(label, typed[i]) }
    match sending {
      :button => tab.click("Send our claim")
      :enter_in(topic) => tab.press_in(topic.question(:toy), "enter")
    }

    answered = typing.count(it => it is :answer)
    if answered == 0 {
      expect question(tab) == []
      expect tab.is_visible("Answer at least one question, so that rangers can tell it's yours.")
    } else {
      expect question(tab) == question_about(answered)
      match retreat {
        :go_back => tab.click("Go back")
        :escape => tab.press("escape")
        :enter_again => tab.press("enter")
      }
    }

    expect question(tab) == [] and answers_seen_by_rangers(park, id) == []
    expect labels.map(label => tab.value(label)) == typed
  })
}
