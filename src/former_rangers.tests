// Someone who has been a ranger may have read the withheld details of any find from that time.
import server/scenarios { checkpoint, kill, start, wait }
import ../share/details { Details }
import ./claims
import ./finds { Posting }
import ./main { play }
import ./news { approved, letters_to, rabbit_letters, turned_up }
import ./park { Family, Park, lost_toy, open_park, toy_at }
import ./report { Loss }
import ./roles { Role }
import ./suggestions
import ./find
import ./account
import ./event

with scenarios

fn gadget(park: Park, description: find.Description) -> Posting {
  var posted = toy_at(park.pine, description: description)
  posted.notice.kind = :electronics
  posted
}

test "a former ranger is only offered the finds that were posted since" {
  play(() => {
    park = open_park()
    camera = park.post(gadget(park, "Camera"))
    tablet = park.head.send(Server.finds.post(gadget(park, "Tablet")))
    park.give_role("rita", :family)
    now = Park { ..park, rita: park.head }
    radio = now.post(gadget(park, "Radio"))

    lost = Loss { ..lost_toy(park.pine), kind: :electronics, title: "Camera" }
    (rita, ann) = (Family.reporting(park.rita, lost), Family.reporting(account.joined("ann"), lost))
    expect rita.suggested() == ["Radio"] and ann.suggested() == ["Camera", "Tablet", "Radio"]
    for id in [camera, tablet] {
      expect rita.send_claim(id) fails e and e.message.contains("stopped being a ranger")
      expect rita.client.send(Server.suggestions.one(rita.report_id, id)) fails e
        and e.message.contains("stopped being a ranger")
    }

    rita.send_claim(radio)
    since = checkpoint()
    for is_retired in [true, false] { now.set_retired(tablet, is_retired) }
    wait(1m)
    expect letters_to("ann", since).map(it => it.contains("Tablet")) == [true]
    expect letters_to("rita", since) == []

    kill()
    start([])
    expect rita.send_claim(camera) fails e and e.message.contains("stopped being a ranger")
  })
}

test "a claim that was sent before a spell as a ranger is like any other" {
  play(() => {
    park = open_park()
    (di, id) = (park.family("di"), park.post(toy_at(park.pine)))
    di.send_claim(id)
    for role in [Role.ranger, :family] { park.give_role("di", role) }
    expect di.outcomes() == [:waiting]
    for ruling in [event.Ruling.approve, :undo_approval] { park.decide(id, "di", ruling) }
    di.withdraw_claim(id)
    di.renew_claim(id)
    di.withdraw_claim(id)
    moved = Family.reporting(di.client, lost_toy(park.pine))
    expect moved.offers() == [id]
    moved.move_claim(id)
    wait(1m)
    since = checkpoint()
    park.decide(id, "di", :approve)
    wait(1m)
    expect moved.outcomes() == [:approved]
      and letters_to("di", since) == rabbit_letters(moved, [approved])
  })
}

test "a suggestion that's held up isn't sent to someone who has since been a ranger" {
  play(() => {
    park = open_park()
    (_, ann) = (park.family("di"), park.family("ann"))
    scenarios.set_peer("smtp", :down)
    _ = park.post(toy_at(park.pine))
    for role in [Role.ranger, :family] { park.give_role("di", role) }
    since = checkpoint()
    scenarios.set_peer("smtp", :ok)
    wait(1h)
    expect letters_to("di", since) == []
    expect letters_to("ann", since) == rabbit_letters(ann, [turned_up])
  })
}

type Step = give_role(Role) | post | set_clock_back | restart

// This goes by what Di could really read, and not by when her role changed.
test "a family is offered, mailed and may claim just the finds whose details it could never read" (
  steps: List<Step>,
) {
  set_time_limit(120s)
  play(() => {
    park = open_park()
    di = park.family("di")
    var posted = List<Text>(), read_by_di = Set<Text>()
    for step in [Step.post] + steps.first_items(12) + [Step.give_role(:family), :post] {
      match step {
        :give_role(role) => park.give_role("di", role)
        :post => posted.push(park.post(toy_at(park.pine)))
        :set_clock_back => scenarios.move_clock(-1h)
        :restart => {
          kill()
          start([])
        }
      }

      for id in posted {
        if di.client.post_call(Server.finds.posting(id)).status() == 200 { read_by_di.add(id) }
      }
    }

    unread = posted.filter(id => not read_by_di.has(id))
    expect di.search().suggested.map(it => copy it.find_id) == unread.first_items(5)
    wait(2h)
    for id in posted {
      since = checkpoint()
      for is_retired in [true, false] { park.set_retired(id, is_retired) }
      wait(1m)
      expect letters_to("di", since)
        == if unread.has(id) { rabbit_letters(di, [turned_up]) } else { [] }
      claiming = Server.claims.send(di.report_id, id, Details { color: "Pink" })
      expect di.client.post_call(claiming).status() == if unread.has(id) { 200 } else { 403 }
    }
  })
}
