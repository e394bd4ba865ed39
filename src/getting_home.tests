// Codes, shipping and the deadline together: calls that race, crashes, and a plain model.
import calls
import tasks
import server/scenarios { checkpoint, wait }
import ./desk
import ./family_claim { Outcome }
import ./main { play }
import ./news { letters_to }
import ./park { Family, Park, code_shown, march, shipping_park, wait_until }
import ./shipment { Address }
import ./shipping

with scenarios

type Rival = handover | cancellation | new_address | undo

test "of shipping a find and a call that would defeat it, exactly one goes through" {
  set_time_limit(120s)
  rival = each(Rival.all)
  play(() => {
    park = shipping_park()
    (ann, _, id) = park.promised_find()
    ann.ask_to_ship(id)
    moving = Server.shipping.change_address(id, calls.Edit.of("12 Elm St", "9 Oak Ave"))
    (rival_call, if_defeated) = match rival {
      :handover => (park.head.new_call(park.ruling(id, "ann", :hand_over)), Outcome.collected)
      :cancellation => (ann.client.new_call(Server.shipping.cancel(id)), Outcome.approved)
      :new_address => (ann.client.new_call(moving), Outcome.approved)
      :undo => (park.head.new_call(park.ruling(id, "ann", :undo_approval)), Outcome.waiting)
    }

    racing = [park.rita.new_call(park.shipping(id, "ann")), rival_call]
    simulate(only: [], () => {
      worked = tasks.map_index(2, i => racing[i].send().status() == 200)
      expect worked[0] != worked[1]
      expect ann.outcomes() == [if worked[0] { Outcome.collected } else { if_defeated }]
      expect ann.addresses()
        == if worked[0] {
          ["12 Elm St"]
        } else if rival is :new_address {
          ["9 Oak Ave"]
        } else {
          []
        }
    })
  })
}

test "of releasing an overdue find and asking to ship it, exactly one goes through" {
  play(() => {
    park = shipping_park()
    (ann, _, id) = park.promised_find()
    scenarios.move_clock(16 * 24h)  // Waiting that long would leave time for only a few orders.
    wait(1m)
    racing = [
      park.rita.new_call(park.ruling(id, "ann", :release)),
      ann.client.new_call(Server.shipping.request(id, "12 Elm St")),
    ]
    simulate(only: [], () => {
      worked = tasks.map_index(2, i => racing[i].send().status() == 200)
      expect worked[0] != worked[1]
      expect ann.outcomes() == [if worked[0] { Outcome.not_collected } else { Outcome.approved }]
      expect ann.addresses().is_empty() == worked[0]
    })
  })
}

test "a find is shipped once, and its family is told, even if the server crashes" {
  set_time_limit(120s)
  play(() => {
    park = shipping_park()
    (ann, _, id) = park.promised_find()
    ann.ask_to_ship(id)
    wait(1m)
    (same_call, since) = (park.rita.with_header("idempotency-key", "k1"), checkpoint())
    marking = park.shipping(id, "ann", tracking: "1Z99")
    _ = simulate(() => same_call.post_call(marking))
    same_call.send(marking)
    wait(1h)
    expect park.history(id).count(it => it.contains("shipped")) == 1
    expect letters_to("ann", since).any(it => it.contains("1Z99"))
  })
}

// ## A plain model

type Place = elm | oak
type Hours = Int where 0 <= it <= 400

type Action =
  | approve
  | undo
  | release
  | reconsider
  | hand_over_on_code
  | hand_over_on_last_code
  | hand_over_without_code(is_head: Bool)
  | ship
  | give_address(Place)
  | cancel
  | set_ships(Bool)
  | let_pass(Hours)

data Step { is_by_bo: Bool, action: Action }

// The rabbit, as NOTES.md describes it. Times are in hours since March began, and are whole.
data Model {
  hour: Int = 9,
  ships: Bool = true,
  holder: Text = "ann",  // This is "" while it's on the shelf.
  has_left: Bool = false,
  last_day: Int = 15,
  address: Text? = none,
  not_collected: List<Text> = [],
  reminded: List<Text> = [],
}

fn Model.is_awaiting_pickup(self) -> Bool { @holder != "" and not @has_left and @address is none }

// Day n begins at hour 24 * (n - 1).
fn Model.is_overdue(self) -> Bool { @is_awaiting_pickup() and @hour >= 24 * @last_day + 12 }

// Returns whether the action should go through.
fn Model.act(edit self, name: Str, action: Action) -> Bool {
  is_theirs = @holder == name and not @has_left
  match action {
    :approve if @holder == "" and not @not_collected.has(name) => {
      (@holder, @last_day) = (name, @hour / 24 + 1 + 14)
    }
    :undo if is_theirs => (@holder, @address) = ("", none)
    :release if is_theirs and @is_overdue() => {
      @holder = ""
      @not_collected.push(name)
    }
    :reconsider if @not_collected.has(name) => @not_collected.retain(it => it != name)
    :hand_over_on_code | :hand_over_without_code(true) if is_theirs => {
      (@has_left, @address) = (true, none)
    }
    :ship if is_theirs and @address is not none => @has_left = true
    :give_address(place) if is_theirs and (@ships or @address is not none) => @address = place.name
    :cancel if is_theirs and @address is not none => @address = none
    :set_ships(ships) => @ships = ships
    :let_pass(hours) => {
      noon = 24 * (@last_day - 3 - 1) + 12
      if @is_awaiting_pickup() and @hour < noon <= @hour + hours { @reminded.push(@holder) }
      @hour += hours
    }
    else => return false
  }

  true
}

fn Model.outcome(self, name: Str) -> Outcome {
  if @holder == name {
    return if @has_left { :collected } else { :approved }
  }

  if @not_collected.has(name) { return :not_collected }
  if @holder == "" { :waiting } else { :unavailable }
}

// `codes` has each code that the find has had.
fn take_action(park: Park, id: Str, name: Str, family: Family, action: Action, codes: [Text]) {
  match action {
    :approve => park.decide(id, name, :approve)
    :undo => park.decide(id, name, :undo_approval)
    :release => park.decide(id, name, :release)
    :reconsider => park.decide(id, name, :reconsider)
    :hand_over_on_code => park.rita.send(park.handover(id, name, codes.last()))
    :hand_over_on_last_code => park.rita.send(park.handover(id, name, codes[codes.size - 2]))
    :hand_over_without_code(true) => park.head.send(park.handover(id, name, none))
    :hand_over_without_code(false) => park.rita.send(park.handover(id, name, none))
    :ship => park.rita.send(park.shipping(id, name))
    :give_address(place) => {
      address = Address.of(place.name) else panic("it's short")
      from = family.search().claimed[0].parcel?.address
        else return family.ask_to_ship(id, address: address)
      family.change_address(id, address, from: from)
    }
    :cancel => family.cancel_shipping(id)
    :set_ships(ships) => park.set_ships(park.pine, ships)
    :let_pass(hours) => wait(hours * 1h)
  }
}

// Few drawn scenes would get near the deadline by themselves, so each begins some days in.
type Day = Int where 1 <= it <= 17

test "handovers, shipping, releases, reminders and searches by code follow a plain model" (
  first_day: Day,
  steps: List<Step>,
) {
  set_time_limit(120s)
  play(() => {
    park = shipping_park()
    (ann, bo, id) = park.promised_find()
    (since, families) = (checkpoint(), [("ann", ann), ("bo", bo)])
    var model = Model {}, codes: List<Text> = ["", code_shown(ann.client, id)]
    wait_until(1, time_of_day: 9h + 30m)
    wait((first_day - 1) * 24h)
    _ = model.act("", :let_pass((first_day - 1) * 24))
    for step in steps.first_items(12) {
      // Sessions last for 30 days.
      if step.action is :let_pass(hours) and model.hour + hours > 29 * 24 { continue }
      (name, family) = families[if step.is_by_bo { 1 } else { 0 }]
      var is_done = true
      take_action(park, id, name, family, step.action, codes) catch e {
        expect e.kind is :invalid | :forbidden
        is_done = false
      }

      expect is_done == model.act(name, step.action)
      if is_done and step.action is :approve { codes.push(code_shown(family.client, id)) }
      for (whose, it) in families {
        (own, is_approved) = (it.search().claimed[0], model.outcome(whose) is :approved)
        expect own.outcome == model.outcome(whose)
        expect own.slip?.code == if is_approved { codes.last() } else { none }
        expect own.slip?.collect_by
          == if is_approved { march(1).plus_days(model.last_day - 1) } else { none }
        expect own.parcel?.address == if model.holder == whose { model.address } else { none }
        expect letters_to(whose, since).count(letter => letter.contains("reminder"))
          == model.reminded.count(other => other == whose)
      }

      today = park.rita.send(Server.desk.today())
      expect today.to_hand_over.map(it => it.deadline?.is_overdue == true)
        == if model.is_awaiting_pickup() { [model.is_overdue()] } else { [] }
      expect today.to_ship.is_empty() == (model.address is none or model.has_left)
      expect (today.returned_count == 1) == model.has_left
      expect park.case(id).parcel?.address == model.address
      for code in codes[max(1, codes.size - 2)..] {
        left = park.rita.send(Server.desk.today(search: code))
        is_present = code == codes.last() and model.holder != "" and not model.has_left
        expect left.to_hand_over + left.to_ship + left.to_decide
          == if is_present { today.to_hand_over + today.to_ship } else { [] }
      }
    }
  })
}
