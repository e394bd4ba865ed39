// A claim is paused while its report is closed or its account is disabled.
import tasks
import test_tabs { css }
import server/scenarios { checkpoint, wait }
import ../share/details { Details }
import ./account { signed_in }
import ./desk
import ./event { Ruling }
import ./family_claim { Standing }
import ./finds { Posting }
import ./main { play }
import ./news { approved, letters_to, paused, rabbit_letters }
import ./park { claim_card, open_park, toy_at }
import ./people { id_of }
import ./reports

with scenarios

const claimant_cards = ".claimant h2, .claimant .outcome, .claimant .alert, .claimant button"

test "a claim that's reconsidered on a closed report waits for the family to reopen it"
    with test_tabs {
  play(() => {
    park = open_park()
    (bo, id) = (park.family("bo"), park.post(toy_at(park.pine)))
    bo.send_claim(id)
    park.decide(id, "bo", :decline)
    bo.close_report()
    wait(1m)
    since = checkpoint()
    park.decide(id, "bo", :reconsider)
    expect park.decide(id, "bo", :approve) fails e and e.message.contains("closed its report")
    office = park.rita.open_tab("/finds/{id}")
    expect office.texts(css(claimant_cards))
      == ["bo", "Paused", "The family has closed its report.", "Decline"]
    office.visit("/")
    expect office.is_visible("No claims are waiting.")
    office.visit("/finds")
    expect office.texts(css("tbody .badge")) == ["On the shelf"]

    tab = bo.client.open_tab("/")
    expect tab.texts(css(".card .badge")) == ["Paused"]
    tab.click(css(".card h2"))
    told: List<Text> = [
      "Paused",
      "Rangers can't approve this claim. Reopen the report if you want this find.",
      "Withdraw",
    ]
    expect tab.texts(css(claim_card)) == told
    wait(1m)
    tab.click("Reopen")
    expect tab.texts(css(claim_card)) == ["Awaiting a ranger", "Withdraw"]
    park.decide(id, "bo", :approve)
    bo.close_report()
    expect bo.outcomes() == [:approved]
    wait(1m)
    park.decide(id, "bo", :undo_approval)
    wait(1m)
    expect tab.texts(css(claim_card)) == told
    expect letters_to("bo", since) == rabbit_letters(bo, [paused, approved, paused])
  })
}

test "a disabled family's claim doesn't lead and can't be approved, until it's enabled"
    with test_tabs {
  play(() => {
    park = open_park()
    (cy, flo, withheld) = (park.family("cy"), park.family("flo"), Details { color: "Navy" })
    id = park.post(Posting { ..toy_at(park.pine, description: "Bottle"), withheld })
    cy.send_claim(id, answers: withheld)
    flo.send_claim(id, answers: Details { color: "Blue" })
    from_earlier_screen = park.ruling(id, "cy", :approve)
    office = park.rita.open_tab("/finds/{id}")
    park.set_disabled("cy", true)
    expect park.rita.send(from_earlier_screen) fails e and e.message.contains("disabled")
    wait(15s)
    expect office.texts(css(claimant_cards)) == [
      "flo",
      "Approve",
      "Decline",
      "cy",
      "Paused",
      "The family's account is disabled.",
      "Decline",
    ]
    office.visit("/")
    expect office.texts(css(".stats dd, .chore p, .ring")) == ["1", "1", "0", "flo", "50%"]
    office.visit("/missing")
    expect office.texts(css("tbody tr > :last-child")) == ["flo"]

    park.set_disabled("cy", false)
    office.visit("/")
    expect office.texts(css(".stats dd, .chore p, .ring"))
      == ["1", "2", "0", "cy and 1 other", "100%"]
    office.visit("/missing")
    expect office.texts(css("tbody tr > :last-child")).sorted() == ["cy", "flo"]
  })
}

test "rangers see both reasons for a pause, and a disabled family's approval stands" {
  play(() => {
    park = open_park()
    (ann, _, id) = park.contested_find()
    park.decide(id, "ann", :approve)
    ann.close_report()
    park.set_disabled("ann", true)
    expect park.rita.send(Server.desk.today()).to_hand_over.map(it => copy it.family) == ["ann"]
    expect park.case(id).claimants[0].paused_for == []
    park.decide(id, "ann", :undo_approval)
    expect park.case(id).claimants[1].paused_for == [:report_closed, :account_disabled]
    park.decide(id, "bo", :approve)
    handover = park.ruling(id, "bo", :hand_over)
    park.set_disabled("bo", true)
    park.rita.send(handover)
  })
}

test "an approval that races a closing or a disabling only goes through if it's first" {
  is_closing = each(true, false)
  play(() => {
    park = open_park()
    (ann, id) = (park.family("ann"), park.post(toy_at(park.pine)))
    ann.send_claim(id)
    racing = [
      park.rita.new_call(park.ruling(id, "ann", :approve)),
      if is_closing {
        ann.client.new_call(Server.reports.close(ann.report_id))
      } else {
        park.head.new_call(Server.people.set_disabled(id_of(park.head, "ann"), true))
      },
    ]
    simulate(only: [], () => {
      replies = tasks.map_index(2, i => racing[i].send())
      (if_late, reason) = if is_closing {
        ("withdrawn", "withdrawn")
      } else {
        ("paused", "disabled")
      }

      is_first = replies[0].status() == 200
      expect replies[1].status() == 200 and (is_first or replies[0].contains(reason))
      expect park.case(id).claimants[0].outcome.name == if is_first { "approved" } else { if_late }
    })
  })
}

type Action = close | reopen | set_disabled(Bool) | withdraw | rule(Ruling)

data Step { is_by_bo: Bool, action: Action }

// One family, as NOTES.md describes it. Nobody hands the find over, so that the scene can go on.
data Model {
  name: Text,
  standing: Standing = :open,
  is_approved: Bool = false,
  is_closed: Bool = false,
  is_disabled: Bool = false,
}

fn Model.outcome(self, is_promised: Bool) -> Text {
  if @is_approved { return "approved" }
  if @standing is not :open { return @standing.name }
  if is_promised { return "unavailable" }
  if @is_closed or @is_disabled { "paused" } else { "waiting" }
}

// Returns whether the action should go through.
fn Model.act(edit self, action: Action, is_promised: Bool) -> Bool {
  match (action, @outcome(is_promised)[..]) {
    (:set_disabled(is_disabled), _) => @is_disabled = is_disabled
    (:close | :reopen | :withdraw, _) if @is_disabled => return false
    (:close, outcome) => {
      @is_closed = true
      if outcome is "waiting" | "paused" | "unavailable" { @standing = :withdrawn }
    }
    (:reopen, _) => @is_closed = false
    (:withdraw, "waiting" | "paused" | "unavailable" | "withdrawn") => @standing = :withdrawn
    (:rule(:approve), "waiting") => @is_approved = true
    (:rule(:decline), "waiting" | "paused") => @standing = :declined
    (:rule(:reconsider), "declined") => @standing = :open
    (:rule(:undo_approval), "approved") => @is_approved = false
    else => return false
  }

  true
}

test "rulings, the desk and the lists follow a plain model of who would come" (
  starts_closed: Bool,
  steps: List<Step>,
) {
  set_time_limit(120s)
  play(() => {
    park = open_park()
    (ann, bo, id) = park.contested_find()
    var families = [ann, bo], models = [Model { name: "ann" }, Model { name: "bo" }]

    // Few drawn scenes would get an open claim onto a closed report by themselves.
    opening: List<Action> = if starts_closed {
      [:rule(:decline), :close, :rule(:reconsider)]
    } else {
      []
    }

    for step in opening.map(action => Step { is_by_bo: false, action }) + steps.first_items(12) {
      if step.action is :rule(:hand_over) { continue }
      who = if step.is_by_bo { 1 } else { 0 }
      (name, family) = (copy models[who].name, copy families[who])
      (before, shown_before) = (copy models, park.case(id))
      var is_done = true
      {
        match step.action {
          :close => family.close_report()
          :reopen => family.reopen_report()
          :set_disabled(is_disabled) => park.set_disabled(name, is_disabled)
          :withdraw => family.withdraw_claim(id)
          :rule(ruling) => park.decide(id, name, ruling)
        }
      } catch e {
        expect e.kind is :invalid | :signed_out
        is_done = false
      }

      expect is_done == models[who].act(step.action, before.any(it => it.is_approved))
      if before[who].is_disabled and not models[who].is_disabled {
        families[who].client = signed_in(name)
      }

      // Ann agrees best, so she's first among equals.
      is_promised = models.any(it => it.is_approved)
      lines = models.map(it => "{it.name} {it.outcome(is_promised)}")
      running = lines.filter(it => it.ends_with("waiting") or it.ends_with("approved"))
      on_hold = lines.filter(it => it.ends_with("paused"))
      shown = park.case(id)
      expect shown.claimants.map(it => "{it.name} {it.outcome.name}")
        == running + on_hold + lines.filter(it => not (running + on_hold).has(it))
      expect shown.version != shown_before.version or shown == shown_before

      waiting = models.filter(it => it.outcome(is_promised) == "waiting")
      missing = models.filter(it => not (it.is_closed or it.is_disabled or it.is_approved))
      today = park.rita.send(Server.desk.today())
      expect today.to_decide.map(it => (copy it.family, it.rival_count + 1))
        == waiting.first_items(1).map(it => (copy it.name, Int(waiting.size)))
      expect (park.rita.send(Server.finds.list())[0].stage is :claimed) == not waiting.is_empty()
      expect today.missing_count == missing.size
      expect park.rita.send(Server.desk.missing()).map(it => copy it.family).sorted()
        == missing.map(it => copy it.name)
    }
  })
}
