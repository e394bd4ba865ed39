// The day that an approved family has to collect by, and what follows from it.
import test_tabs { css }
import server/scenarios
import ./main { play }
import ./park { open_park, toy_at, wait_until }

with scenarios

test "the desk lists the earliest deadline first, and marks the overdue" with test_tabs {
  play(() => {
    park = open_park()
    (ann, _, rabbit) = park.promised_find()
    expect ann.sees(".deadline") == ["Please collect by Mon, Mar 15, 2027."]
    wait_until(2)
    _ = park.promise("cy", toy_at(park.pine, description: "Kite"))
    wait_until(5)
    park.decide(rabbit, "ann", :undo_approval)
    park.decide(rabbit, "ann", :approve)
    expect ann.sees(".deadline") == ["Please collect by Fri, Mar 19, 2027."]

    wait_until(17, time_of_day: 11h + 59m)
    desk = park.rita.open_tab("/")
    expect desk.texts(css(".chore h3, .deadline"))
      == ["Kite", "Collect by Tue, Mar 16, 2027", "Stuffed rabbit", "Collect by Fri, Mar 19, 2027"]
    scenarios.wait(65s)
    expect desk.texts(css(".chore h3, .deadline .badge")) == ["Kite", "Overdue", "Stuffed rabbit"]
    desk.click(css(".chore h3", text: "Kite"))
    expect desk.texts(css(".deadline > *")) == ["Collect by Tue, Mar 16, 2027", "Overdue"]
  })
}
