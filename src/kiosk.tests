// How a ranger looks someone up on the desk.
import test_tabs { BrowserTab, css }
import server/scenarios { becomes_true, checkpoint, kill, start }
import ../share/details { Details }
import ./account { joined_as }
import ./desk
import ./lookup { Typed }
import ./main { play }
import ./park { Claimed, Family, Park, code_shown, lost_toy, shipping_park, toy_at, wait_until }

with scenarios

const stuffed = "Stuffed rabbit"
const kite = "Kite"
const train = "Wooden train"
const rubber = "Rubber rabbit"

data Kiosk { park: Park, ann: Claimed, jose: Claimed, di: Claimed }

fn Claimed.code(self) -> Text { code_shown(@family.client, @id) }

// Cy's claim is still to be decided, Ann's and José's finds await pickup, and Di's is to be
// shipped. The kite is posted first, so that the order of posting isn't the desk's.
fn open_kiosk() -> Kiosk {
  park = shipping_park()
  jose = park.claimed_find(
    joined_as("jose", "José Ortiz"),
    toy_at(park.lake, description: kite, place: "Beach"),
  )
  ann = park.claimed_find(joined_as("ann", "Ann Lee"), toy_at(park.pine, description: stuffed))
  di = park.claimed_find(
    joined_as("di", "Di Lee"),
    toy_at(park.pine, description: train, place: "Playground"),
  )
  _ = park.claimed_find(
    joined_as("cy", "Cy Adams"),
    toy_at(park.lake, description: rubber, place: "Dock"),
  )
  Family.reporting(joined_as("bo", "Bo Chen"), lost_toy(park.pine)).send_claim(ann.id)
  park.decide(ann.id, "Ann Lee", :approve)
  wait_until(2)
  park.decide(jose.id, "José Ortiz", :approve)
  wait_until(3)
  park.decide(di.id, "Di Lee", :approve)
  di.family.ask_to_ship(di.id)
  Kiosk { park, ann, jose, di }
}

// Gives what a search leaves of the three lists, one after another.
fn left_by(park: Park, search: Str) -> List<Text> {
  today = park.rita.send(Server.desk.today(search: Typed.of(search) else panic("it's too long")))
  (today.to_decide + today.to_hand_over + today.to_ship).map(it => copy it.find.description)
}

test "each word has to begin one of the name, the description, the campground or the spot" {
  play(() => {
    park = open_kiosk().park
    expect left_by(park, "") == [rubber, stuffed, kite, train]
    expect left_by(park, "LEE") == [stuffed, train]
    expect left_by(park, "lee rab") == [stuffed] and left_by(park, "rab lee") == [stuffed]
    expect left_by(park, "jose") == [kite]
    expect left_by(park, "mirror") == [rubber, kite]
    expect left_by(park, "play") == [train]
    for search in ["abbit", "chen", "elm", "lee kite", "?"] { expect left_by(park, search) == [] }

    // Nor are the withheld details, the answers or an email address searched.
    for search in ["lavender", "example"] { expect left_by(park, search) == [] }
  })
}

test "a search goes by the name and the spot as the entry shows them" {
  play(() => {
    park = shipping_park()
    (bo, ann, id) =
      (park.family("bo"), park.family("ann"), park.post(toy_at(park.pine, place: "14")))
    bo.send_claim(id, answers: Details { color: "Purple" })
    ann.send_claim(id)
    expect left_by(park, "ann site 14") == [stuffed] and left_by(park, "bo") == []
    park.decide(id, "ann", :decline)
    expect left_by(park, "bo") == [stuffed] and left_by(park, "ann") == []
  })
}

test "only a ranger can search, and for up to 100 characters" {
  play(() => {
    Kiosk { park, ann, .. } = open_kiosk()
    expect ann.family.client.send(Server.desk.today(search: "lee")) fails e and e.kind is :forbidden
    expect left_by(park, "JOSÉ ".repeat(20)) == [kite]
    too_long = park.rita.post("/_calls/desk/today", "\{\"search\":\"{"a".repeat(101)}\"}")
    expect too_long.status() == 400 and too_long.contains("100 characters")
  })
}

// ## Codes

test "a whole code leaves its find, and no reply or log gives one away" {
  play(() => {
    Kiosk { park, ann, jose, di } = open_kiosk()
    (code, since) = (ann.code(), checkpoint())
    codes: List<Text> = [code, jose.code(), di.code(), "987654"]
    expect Set.of(codes).size == 4
    expect codes.map(it => left_by(park, it)) == [[stuffed], [kite], [train], []]
    spaced = "{code[..3]} {code[3..]}"
    expect left_by(park, spaced) == [stuffed] and left_by(park, "lee {spaced} 14") == [stuffed]
    expect left_by(park, "{code} kite") == [] and left_by(park, code[..5]) == []
    reply = park.rita.post_call(Server.desk.today(search: "lee"))
    expect not codes.any(it => reply.contains(it)) and since.places_reached(code) == []
  })
}

test "a code ends with its approval, and the next one is found after a restart too" {
  play(() => {
    Kiosk { park, jose, .. } = open_kiosk()
    first = jose.code()
    park.decide(jose.id, "José Ortiz", :undo_approval)
    expect left_by(park, "kite") == [kite] and left_by(park, first) == []
    park.decide(jose.id, "José Ortiz", :approve)
    second = jose.code()
    expect left_by(park, first) == [] and left_by(park, second) == [kite]
    kill()
    start([])
    expect left_by(park, first) == [] and left_by(park, second) == [kite]
  })
}

// ## The search box

const box = css("input[type=search]")
const no_match = "Nothing matches."

// Gives what's under each of the three headings.
fn lists(tab: BrowserTab) -> List<List<Text>> {
  List.filled_by(3, i => tab.texts(css(".columns > :nth-child({i + 1}) :is(h3, .empty)")))
}

test "the lists narrow as a ranger types, and the counts stay" with test_tabs {
  play(() => {
    tab = open_kiosk().park.rita.open_tab("/")
    everything: List<List<Text>> = [[rubber], [stuffed, kite], [train]]
    tab.type(box, "   ")
    expect lists(tab) == everything and tab.texts(css(".stats dd")) == ["1", "2", "0"]
    tab.type(box, "rab")
    expect lists(tab) == [[rubber], [stuffed], [no_match]]
    expect tab.texts(css(".stats dd")) == ["1", "2", "0"] and tab.is_focused(box)
    for search in ["abbit", "chen", "elm", "lee kite"] {
      tab.type(box, search)
      expect lists(tab) == [[no_match], [no_match], [no_match]]
    }

    tab.type(box, "")
    expect lists(tab) == everything and tab.attribute(box, "maxlength") == "100"
  })
}

test "a ranger finds a code's entry, and hands the find over on that code" with test_tabs {
  play(() => {
    Kiosk { park, ann, .. } = open_kiosk()
    (tab, code) = (park.rita.open_tab("/"), ann.code())
    tab.type(box, code)
    expect lists(tab) == [[no_match], [stuffed], [no_match]] and tab.address() == "/"
    tab.click(css(".chore"))
    expect tab.address() == "/finds/{ann.id}"
    tab.click("Hand it over: Ann Lee")
    tab.type("Pickup code", code)
    tab.click("Yes, they have it")
    expect ann.family.outcomes() == [:collected]
    tab.click("Desk")
    tab.type(box, code)
    expect lists(tab) == [[no_match], [no_match], [no_match]]

    // It wasn't stored on the device.
    tab.reload()
    expect tab.value(box) == "" and not tab.screen().contains(code)
  })
}

test "an empty list only says that nothing matches during a search" with test_tabs {
  play(() => {
    tab = shipping_park().rita.open_tab("/")
    tab.type(box, "lee")
    expect lists(tab) == [[no_match], [no_match], [no_match]]
    tab.type(box, " ")
    expect lists(tab) == [
      ["No claims are waiting."],
      ["Nothing is waiting to be collected."],
      ["Nothing is waiting to be shipped."],
    ]
  })
}

test "the lists keep up with changes during a search" with test_tabs {
  play(() => {
    Kiosk { park, di, .. } = open_kiosk()
    tab = park.rita.open_tab("/")
    tab.type(box, "lee")
    expect lists(tab) == [[no_match], [stuffed], [train]]
    di.family.cancel_shipping(di.id)
    expect becomes_true(3s, () => lists(tab) == [[no_match], [stuffed, train], [no_match]])
    expect tab.value(box) == "lee"
  })
}

test "the lists are marked as out of date until a search is answered" with test_tabs {
  play(() => {
    (tab, stale) = (open_kiosk().park.rita.open_tab("/"), css(".columns[aria-busy=true]"))
    tab.set_network(:offline)
    tab.type(box, "kite")
    expect tab.count(stale) == 1 and lists(tab) == [[rubber], [stuffed, kite], [train]]
    tab.set_network(:ok)
    expect becomes_true(10s, () => lists(tab) == [[no_match], [kite], [no_match]])
    expect tab.count(stale) == 0 and tab.value(box) == "kite"
  })
}
