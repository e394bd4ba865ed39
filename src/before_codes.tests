// Scenes on data that the release before pickup codes saved. It has the head ranger, Pine Flat, a
// kite on the shelf, and then a rabbit that's promised to Ann.
import test_tabs { css }
import server/scenarios { anonymous, checkpoint, wait }
import ./account { mailed_code, signed_in }
import ./campgrounds
import ./main { play_on }
import ./news { letters_to }
import ./park { Family, Park, code_shown, toy_at, wait_until }
import ./people { invited }
import ./reset
import ./searches

with scenarios

const state_0: [u8] = embed "before_codes/state.0"
const state_1: [u8] = embed "before_codes/state.1"
const state_end: [u8] = embed "before_codes/state.end"

// The scene is given Ann and the rabbit's id.
fn play_upgraded(scene: fn(Park, Family, Text)) {
  files: [(Str, [u8])] = [
    ("data/state.0", state_0),
    ("data/state.1", state_1),
    ("data/state.end", state_end),
  ]
  play_on(files, () => {
    // A real password's hash matches nothing in a scene.
    for name in ["admin", "ann"] {
      since = checkpoint()
      anonymous().send(Server.reset.send_link("{name}@example.com"))
      anonymous().send(Server.reset.set_password(mailed_code(name, since), "a-password"))
    }

    (head, client) = (signed_in("admin"), signed_in("ann"))
    (pine, search) =
      (head.send(Server.campgrounds.list())[0], client.send(Server.searches.mine())[0])
    expect not pine.campground.ships
    park = Park { head, rita: invited("rita", :ranger).0, pine: pine.id, lake: "" }
    scene(park, Family { client, report_id: search.id }, search.claimed[0].find_id)
  })
}

test "an old approval has no code or deadline, is listed first, and is handed over as before"
    with test_tabs {
  play_upgraded((park, ann, id) => {
    expect ann.sees(".outcome, .pickup") == ["Ready to collect"]
    _ = park.promise("cy", toy_at(park.pine, description: "Train"))
    wait(1m)
    since = checkpoint()
    wait_until(20)
    expect letters_to("ann", since) == []
    expect park.decide(id, "ann", :release) fails e and e.message.contains("isn't overdue")
    tab = park.rita.open_tab("/")
    expect tab.texts(css(".chore h3, .deadline > *"))
      == ["Stuffed rabbit", "Train", "Collect by Mon, Mar 15, 2027", "Overdue"]
    tab.type(css("input[type=search]"), "ann")
    expect tab.texts(css(".chore h3")) == ["Stuffed rabbit"]
    tab.type(css("input[type=search]"), "000000")
    expect tab.count(css(".chore")) == 0
    tab.visit("/finds/{id}")
    tab.click("Hand it over: ann")
    tab.click("Yes, they have it")
    expect park.history(id)[0] == "rita handed it over to ann"
  })
}

test "an old approval's family may ask for shipping" {
  play_upgraded((park, ann, id) => {
    park.set_ships(park.pine, true)
    ann.ask_to_ship(id)
    park.rita.send(park.shipping(id, "ann"))
    expect ann.outcomes() == [:collected] and ann.addresses() == ["12 Elm St"]
  })
}

test "an old approval that's undone and made again has a code" {
  play_upgraded((park, ann, id) => {
    park.decide(id, "ann", :undo_approval)
    park.decide(id, "ann", :approve)
    expect code_shown(ann.client, id).size == 6
    expect park.rita.send(park.handover(id, "ann", none)) fails e and e.kind is :forbidden
  })
}
