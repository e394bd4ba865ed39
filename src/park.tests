// The park that scenes are set in. They start on Monday, March 1, 2027.
import calls { Edit, ExportCall, Seen }
import test_tabs { BrowserTab, css }
import time
import server/scenarios { TestClient }
import ../share/details { Details }
import ./account { joined, signed_in }
import ./campground { Campground }
import ./campgrounds
import ./cases { Case, Claimant }
import ./claims
import ./decisions
import ./event { Ruling }
import ./family_claim { Outcome }
import ./find { Description, Notice, Place }
import ./finds { Posting }
import ./people { id_of, invited }
import ./report { Loss, Stay, Title }
import ./reports
import ./roles { Role }
import ./searches { Search }
import ./shipment { Address }
import ./shipping

// Rita is a ranger, and `pine` and `lake` are the ids of the two campgrounds.
pub data Park { head: TestClient, rita: TestClient, pine: Text, lake: Text }

pub fn open_park() -> Park {
  head = signed_in("admin")
  pine = Campground { name: "Pine Flat", pickup: "Entrance kiosk, 8 am to 5 pm" }
  lake = Campground { name: "Mirror Lake", pickup: "Boathouse office, weekends" }
  Park {
    rita: invited("rita", :ranger).0,
    pine: head.send(Server.campgrounds.add(pine)),
    lake: head.send(Server.campgrounds.add(lake)),
    head,
  }
}

// The same, but Pine Flat ships.
pub fn shipping_park() -> Park {
  park = open_park()
  park.set_ships(park.pine, true)
  park
}

pub fn Park.set_ships(self, id: Str, ships: Bool) {
  listed = @head.send(Server.campgrounds.list()).first_where(it => it.id == id)
  saved = listed?.campground else panic("there's no such campground")
  _ = @head.send(Server.campgrounds.update(id, Edit.of(saved, Campground { ..saved, ships })))
}

pub fn Park.give_role(self, name: Str, role: Role) {
  @head.send(Server.people.set_role(id_of(@head, name), role))
}

pub fn Park.set_disabled(self, name: Str, is_disabled: Bool) {
  @rita.send(Server.people.set_disabled(id_of(@rita, name), is_disabled))
}

pub fn feb(day: Int) -> time.Date { time.Date.of(2027, 2, day) else panic("not in February") }
pub fn march(day: Int) -> time.Date { time.Date.of(2027, 3, day) else panic("not in March") }

// Waits until a time in March, in UTC.
pub fn wait_until(day: Int, time_of_day: Duration = 9h) {
  scenarios.wait(march(day).start_of_day() + time_of_day - Clock.now())
}

pub const rabbit_details = Details {
  color: "Lavender",
  brand: "Jellycat",
  marking: "Mia on the tag",
}

pub fn toy_at(
  campground_id: Str,
  description: Description = "Stuffed rabbit",
  day: Int = 28,
  place: Place = "Site 14",
) -> Posting {
  notice = Notice { kind: :toy, description, campground_id, place, found_on: feb(day) }
  Posting { notice, withheld: rabbit_details }
}

pub fn Park.post(self, posted: Posting) -> Text { @rita.send(Server.finds.post(posted)) }

pub fn Park.case(self, find_id: Str) -> Case { @rita.send(Server.cases.one(find_id)) }

pub fn stay_at(campground_id: Str, arrived: Int, left: Int, site: Place = "") -> Stay {
  Stay { id: arrived, campground_id, site, arrived: feb(arrived), left: feb(left) }
}

// The family had site 14 from Friday the 26th to Sunday the 28th, and last had the toy on Saturday.
pub fn lost_toy(campground_id: Str) -> Loss {
  stays: List<Stay> = [stay_at(campground_id, 26, 28, site: "14")]
  Loss { kind: :toy, title: "Toy rabbit", last_had: feb(27), stays }
}

pub data Family { client: TestClient, report_id: Text }

pub fn Family.reporting(client: TestClient, lost: Loss) -> Family {
  Family { report_id: client.send(Server.reports.add(lost)), client }
}

// Has a family join, and report a toy that it lost at Pine Flat.
pub fn Park.family(self, name: Str) -> Family { Family.reporting(joined(name), lost_toy(@pine)) }

pub fn Family.search(self) -> Search { @client.send(Server.searches.one(@report_id)) }

pub fn Family.suggested(self) -> List<Text> {
  @search().suggested.map(it => Text(it.notice.description))
}

pub fn Family.close_report(self) { @client.send(Server.reports.close(@report_id)) }

pub fn Family.reopen_report(self) { @client.send(Server.reports.reopen(@report_id)) }

pub fn Family.report_tab(self) -> BrowserTab { @client.open_tab("/reports/{@report_id}") }

// Selects a claim's badge on its family's screen, and whatever else its card says or offers.
pub const claim_card = ".outcome, .own-claim .alert, .own-claim button"

// The tab is closed, since a simulated one that's left open for days runs out of requests.
pub fn Family.sees(self, selector: Str) -> List<Text> {
  tab = @report_tab()
  texts = tab.texts(css(selector))
  tab.close()
  texts
}

pub fn Family.send_claim(self, find_id: Str, answers: Details = rabbit_details) {
  @client.send(Server.claims.send(@report_id, find_id, answers))
}

pub fn Family.withdraw_claim(self, find_id: Str) { @client.send(Server.claims.withdraw(find_id)) }

pub fn Family.renew_claim(self, find_id: Str) { @client.send(Server.claims.renew(find_id)) }

// Gives the ids of the finds whose claims this report offers to take over.
pub fn Family.offers(self) -> List<Text> {
  @client.send(Server.claims.movable(@report_id)).map(it => copy it.find_id)
}

pub fn Family.move_claim(self, find_id: Str) {
  @client.send(Server.claims.move(@report_id, find_id))
}

pub fn Family.ask_to_ship(self, find_id: Str, address: Address = "12 Elm St") {
  @client.send(Server.shipping.request(find_id, address))
}

pub fn Family.change_address(self, find_id: Str, to: Address, from: Address = "12 Elm St") {
  _ = @client.send(Server.shipping.change_address(find_id, Edit.of(from, to)))
}

pub fn Family.cancel_shipping(self, find_id: Str) { @client.send(Server.shipping.cancel(find_id)) }

pub fn Family.addresses(self) -> List<Text> {
  @search().claimed.filter_map(it => it.parcel.map(parcel => Text(parcel.address)))
}

pub fn Family.outcomes(self) -> List<Outcome> { @search().claimed.map(it => it.outcome) }

// A find's id, and the family that claimed it.
pub data Claimed { family: Family, id: Text }

// Posts a find, which `client` claims under a new report.
pub fn Park.claimed_find(
  self,
  client: TestClient,
  posted: Posting,
  title: Title = "Toy rabbit",
  answers: Details = rabbit_details,
) -> Claimed {
  family = Family.reporting(client, Loss { ..lost_toy(posted.notice.campground_id), title })
  id = @post(posted)
  family.send_claim(id, answers: answers)
  Claimed { family, id }
}

// Posts a rabbit that Ann and Bo both claim, and returns them and its id. Ann's answers are right.
pub fn Park.contested_find(self) -> (Family, Family, Text) {
  (bo, ann, id) = (@family("bo"), @family("ann"), @post(toy_at(@pine)))
  bo.send_claim(id, answers: Details { color: "Purple", brand: "Gund", wear: "One eye" })
  ann.send_claim(id)
  (ann, bo, id)
}

// Gives the pickup code that someone's screens show for a find, or "".
pub fn code_shown(client: TestClient, find_id: Str) -> Text {
  claimed = client.send(Server.searches.mine()).flat_map(it => copy it.claimed)
  claimed.first_where(it => it.find_id == find_id)?.slip?.code else ""
}

fn claimant_named(shown: Case, name: Str) -> Claimant {
  shown.claimants.first_where(it => it.name == name) else panic("they haven't claimed it")
}

// As `claimed_find`, for a new family that Rita then approves.
pub fn Park.promise(self, name: Str, posted: Posting) -> (Family, Text) {
  Claimed { family, id } = @claimed_find(joined(name), posted)
  @decide(id, name, :approve)
  (family, id)
}

// Makes the call that a ranger who is looking at the find right now would send. For a handover, an
// approved family gives its code.
pub fn Park.ruling(self, find_id: Str, name: Str, ruling: Ruling) -> ExportCall<()> {
  shown = @case(find_id)
  claimant = claimant_named(shown, name)
  if ruling is :hand_over and claimant.outcome is :approved {
    return @handover(find_id, name, code_shown(signed_in(name), find_id))
  }

  Server.decisions.decide(Seen.of(shown.version), claimant.family_id, ruling)
}

// With none, this is a handover without a code.
pub fn Park.handover(self, find_id: Str, name: Str, code: Text?) -> ExportCall<()> {
  shown = @case(find_id)
  (seen, family_id) = (Seen.of(shown.version), claimant_named(shown, name).family_id)
  typed = code else return Server.decisions.decide(seen, family_id, :hand_over)
  Server.decisions.hand_over(seen, family_id, typed)
}

pub fn Park.shipping(self, find_id: Str, name: Str, tracking: Str = "") -> ExportCall<()> {
  shown = @case(find_id)
  Server.decisions.ship(Seen.of(shown.version), claimant_named(shown, name).family_id, tracking)
}

pub fn Park.history(self, find_id: Str) -> List<Text> {
  @case(find_id).history.map(it => copy it.text)
}

// As `contested_find`, once Rita has approved Ann.
pub fn Park.promised_find(self) -> (Family, Family, Text) {
  (ann, bo, id) = @contested_find()
  @decide(id, "ann", :approve)
  (ann, bo, id)
}

pub fn Park.decide(self, find_id: Str, name: Str, ruling: Ruling) {
  @rita.send(@ruling(find_id, name, ruling))
}

pub fn Park.set_retired(self, find_id: Str, is_retired: Bool) {
  @rita.send(Server.decisions.set_retired(Seen.of(@case(find_id).version), is_retired))
}
