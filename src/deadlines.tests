// The day that an approved family has to collect by, and what follows from it.
import test_tabs { css }
import server/scenarios { checkpoint, kill, set_peer, start, wait }
import ./account { joined }
import ./main { play }
import ./news { codes_mailed_to, letters_to, rabbit_letters, released, reminder, turned_up }
import ./park { Family, code_shown, lost_toy, open_park, toy_at, wait_until }
import ./desk
import ./event

with scenarios

test "the desk lists the earliest deadline first, and marks the overdue" with test_tabs {
  play(() => {
    park = open_park()
    (ann, _, rabbit) = park.promised_find()
    expect ann.sees(".deadline") == ["Please collect by Mon, Mar 15, 2027."]
    wait_until(2)
    _ = park.promise("cy", toy_at(park.pine, description: "Kite"))
    wait_until(5)
    park.decide(rabbit, "ann", :undo_approval)
    park.decide(rabbit, "ann", :approve)
    expect ann.sees(".deadline") == ["Please collect by Fri, Mar 19, 2027."]

    wait_until(17, time_of_day: 11h + 59m)
    tab = park.rita.open_tab("/")
    expect tab.texts(css(".chore h3, .deadline"))
      == ["Kite", "Collect by Tue, Mar 16, 2027", "Stuffed rabbit", "Collect by Fri, Mar 19, 2027"]
    wait(65s)
    expect tab.texts(css(".chore h3, .deadline .badge")) == ["Kite", "Overdue", "Stuffed rabbit"]
    tab.click(css(".chore h3", text: "Kite"))
    expect tab.texts(css(".deadline > *")) == ["Collect by Tue, Mar 16, 2027", "Overdue"]
  })
}

test "of two finds with the same deadline, the one that was posted first leads" with test_tabs {
  play(() => {
    park = open_park()
    kite = park.claimed_find(joined("ann"), toy_at(park.pine, description: "Kite"))
    _ = park.promise("bo", toy_at(park.pine, description: "Train"))
    wait(5h)
    park.decide(kite.id, "ann", :approve)
    expect park.rita.open_tab("/").texts(css("section h2, .chore h3"))
      == ["Claims to decide", "Awaiting pickup", "Kite", "Train", "To ship"]
  })
}

test "one reminder is mailed at noon three days before the deadline, across restarts" {
  play(() => {
    park = open_park()
    (ann, _, id) = park.promised_find()
    wait_until(10)
    since = checkpoint()
    kill()
    start([])
    wait_until(12, time_of_day: 11h + 59m + 50s)
    expect letters_to("ann", since) == []
    wait(30s)
    expect letters_to("ann", since) == rabbit_letters(ann, [reminder])
    kill()
    start([])
    wait_until(20)
    expect codes_mailed_to("ann", since) == [code_shown(ann.client, id)]
    expect letters_to("bo", since) == []
  })
}

test "a reminder that falls due while the server is down goes once it's back" {
  play(() => {
    (ann, _, _) = open_park().promised_find()
    wait_until(12)
    since = checkpoint()
    kill()
    wait(5h)
    start([])
    wait(1m)
    expect letters_to("ann", since) == rabbit_letters(ann, [reminder])
  })
}

test "a new approval's reminder takes the place of the first one's" {
  play(() => {
    park = open_park()
    (ann, _, id) = park.promised_find()
    wait_until(5)
    park.decide(id, "ann", :undo_approval)
    park.decide(id, "ann", :approve)
    wait(1m)
    since = checkpoint()
    wait_until(16, time_of_day: 11h + 59m)
    expect letters_to("ann", since) == []
    wait_until(25)
    expect letters_to("ann", since)
      == rabbit_letters(ann, [reminder.replace("March 15", "March 19")])
  })
}

// In the second case the relay is down at noon, and the reminder is still queued at the ruling.
test "no reminder is mailed for an approval that has ended" {
  rulings: List<event.Ruling> = each([:hand_over], [:undo_approval], [:undo_approval, :approve])
  ruled_at = each(11h, 13h)
  play(() => {
    park = open_park()
    (_, _, id) = park.promised_find()
    wait_until(12)
    since = checkpoint()
    set_peer("smtp", :down)
    wait_until(12, time_of_day: ruled_at)
    for ruling in rulings { park.decide(id, "ann", ruling) }
    set_peer("smtp", :ok)
    wait_until(14)
    expect not letters_to("ann", since).any(it => it.contains("reminder"))
  })
}

test "an overdue find can be released, and its claim is then like a declined one" with test_tabs {
  play(() => {
    park = open_park()
    (ann, bo, id) = park.promised_find()
    (first_code, cy) = (code_shown(ann.client, id), park.family("cy"))
    wait_until(16, time_of_day: 11h + 59m)
    since = checkpoint()
    expect park.decide(id, "ann", :release) fails e and e.message.contains("isn't overdue")
    tab = park.rita.open_tab("/finds/{id}")
    expect tab.texts(css(".claimant button")) == ["Hand it over", "Undo approval"]
    wait_until(16, time_of_day: 12h + 5s)
    expect park.decide(id, "bo", :release) fails e and e.message.contains("promised to ann")
    tab.click("Release: ann")
    expect tab.texts(css(".claimant h2, .claimant .outcome, .claimant button, .deadline"))
      == ["bo", "Approve", "Decline", "ann", "Not collected", "Reconsider"]
    expect park.history(id)[0] == "rita released it, since ann hadn't collected it"
    tab.close()

    wait(1m)
    expect ann.sees(".outcome, .pickup, .own-claim button") == ["Not collected"]
    expect letters_to("ann", since) == rabbit_letters(ann, [released])
    expect letters_to("cy", since) == rabbit_letters(cy, [turned_up])
    expect ann.search().is_looking and bo.outcomes() == [:waiting]
    expect ann.withdraw_claim(id) fails e and e.message.contains("wasn't collected")
    expect ann.renew_claim(id) fails e and e.message.contains("wasn't collected")

    other = Family.reporting(ann.client, lost_toy(park.pine))
    expect other.offers() == []
    expect other.move_claim(id) fails e and e.message.contains("you've withdrawn")
    for call in [park.handover(id, "ann", first_code), park.ruling(id, "ann", :approve)] {
      expect park.rita.send(call) fails e and e.message.contains("already been released")
    }

    expect park.rita.send(Server.desk.today()).to_decide.map(it => (copy it.family, it.rival_count))
      == [("bo", 0)]

    wait_until(20)
    park.decide(id, "ann", :reconsider)
    park.decide(id, "ann", :approve)
    expect code_shown(ann.client, id) != first_code
    expect ann.sees(".deadline") == ["Please collect by Sat, Apr 3, 2027."]
  })
}
