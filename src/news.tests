import calls { Edit }
import test_tabs
import time
import server/scenarios { Checkpoint, checkpoint, set_peer, wait }
import ./account { joined, signed_in }
import ./event { Ruling }
import ./find { Notice }
import ./finds { Posting }
import ./main { play }
import ./park { Family, Park, feb, lost_toy, open_park, toy_at }
import ./report { Loss, Stay }
import ./reports
import ./suggestions

with scenarios

pub const turned_up = "Something has turned up that could be yours."
pub const approved = """
  Your claim is approved! To collect it: Entrance kiosk, 8 am to 5 pm

  Your pickup code is ######. Anyone who has it can collect for you. Please collect by March 15, 2027.
  """

pub const reminder =
  approved.replace("Your claim is approved!", "This is a reminder that your find is waiting.")

pub const declined = "A ranger doesn't think that this one is yours."
pub const released = "Your claim is now marked \"Not collected\", since the deadline has passed. The find may go to someone else. If you still want it, tell the campground."
pub const reopened = "The rangers are taking another look at your claim."
pub const paused = "The rangers are taking another look at your claim, but you've closed your report. Reopen it if you want this find."
pub const gone = "A find that you claimed is no longer available."

// Pickup codes are random, so each is given as ######. codes_mailed_to has them.
pub fn letters_to(name: Str, since: Checkpoint) -> List<Text> {
  since.outgoing_calls("MAIL {name}@example.com").map(it => {
    letter: Text = "{it.header("Subject")}\n{it.body}"
    code = code_in(letter) else return letter
    letter.replace("code is {code}", "code is ######")
  })
}

// Gives the letters that `step` alone causes to be sent to someone.
fn letters_caused(name: Str, step: fn() fails calls.CallError) -> List<Text> {
  wait(1m)
  since = checkpoint()
  step()
  wait(1m)
  letters_to(name, since)
}

pub fn codes_mailed_to(name: Str, since: Checkpoint) -> List<Text> {
  since.outgoing_calls("MAIL {name}@example.com").filter_map(it => code_in(it.body))
}

fn code_in(letter: Str) -> Text? { Text((try letter.cut_text("code is ").1).first_bytes(6)) }

// Writes out the whole letter about the rabbit that goes with each opening.
pub fn rabbit_letters(family: Family, openings: [Str]) -> List<Text> {
  link: Text = "https://app.example/reports/{family.report_id}"
  openings.map(opening => {
    "News about your lost item\n{opening}\n\nStuffed rabbit, found at Pine Flat\n\n{link}\n"
  })
}

fn december(day: Int) -> time.Date { time.Date.of(2026, 12, day) else panic("not in December") }

fn found_in_december(toy: Posting, day: Int) -> Posting {
  Posting { ..toy, notice: Notice { ..toy.notice, found_on: december(day) } }
}

test "a find at their own site leads a full short list and is mailed, though it's spaced another way"
    with test_tabs {
  play(() => {
    park = open_park()
    stay = Stay {
      id: 1,
      campground_id: park.pine,
      site: "B 14",
      arrived: december(26),
      left: december(28),
    }

    lost = Loss { kind: :toy, title: "Bunny", last_had: december(26), stays: [stay] }
    ann = Family.reporting(joined("ann"), lost)
    ball = found_in_december(toy_at(park.pine, description: "Ball", place: "Beach"), 28)
    for _ in 1..=5 { _ = park.post(ball) }
    rabbit = found_in_december(toy_at(park.pine, place: "B14"), 29)
    expect letters_caused("ann", () => { _ = park.post(rabbit) })
      == rabbit_letters(ann, [turned_up])
    expect ann.sees(".suggestion h3, .suggestion .success")
      == ["Stuffed rabbit", "Same site", "Ball", "Ball", "Ball", "Ball"]
  })
}

test "a family is mailed once about a find, and only when it comes to fit" {
  play(() => {
    park = open_park()
    (ann, early, fitting) = (park.family("ann"), toy_at(park.pine, day: 26), toy_at(park.pine))
    expect letters_caused("ann", () => { _ = park.post(early) }) == []
    expect letters_caused("ann", () => { _ = park.post(fitting) })
      == rabbit_letters(ann, [turned_up])

    id = park.post(early)
    redated = Server.finds.update(id, Edit.of(early, fitting))
    expect letters_caused("ann", () => { _ = park.rita.send(redated) })
      == rabbit_letters(ann, [turned_up])
    reworded = Server.finds.update(id, Edit.of(fitting, toy_at(park.pine, description: "Bunny")))
    expect letters_caused("ann", () => { _ = park.rita.send(reworded) }) == []
  })
}

test "families are mailed each decision about their claims" {
  play(() => {
    park = open_park()
    (ann, bo, id) = park.contested_find()
    expect letters_caused("bo", () => park.decide(id, "bo", :decline))
      == rabbit_letters(bo, [declined])
    expect letters_caused("bo", () => park.decide(id, "bo", :reconsider))
      == rabbit_letters(bo, [reopened])
    expect letters_caused("ann", () => park.decide(id, "ann", :approve))
      == rabbit_letters(ann, [approved])
    expect letters_caused("bo", () => park.decide(id, "ann", :hand_over))
      == rabbit_letters(bo, [gone])
  })
}

test "a disabled family isn't mailed about a find, even later, but has it on its short list" {
  play(() => {
    park = open_park()
    (ed, since) = (park.family("ed"), checkpoint())
    park.set_disabled("ed", true)
    _ = park.post(toy_at(park.pine, description: "Drum"))
    wait(1m)
    park.set_disabled("ed", false)
    wait(1h)
    expect letters_to("ed", since) == []
    expect Family { ..ed, client: signed_in("ed") }.suggested() == ["Drum"]
    expect letters_caused("ed", () => { _ = park.post(toy_at(park.pine)) })
      == rabbit_letters(ed, [turned_up])
  })
}

type Meanwhile = nothing | dismissed | claimed | found_earlier | had_it_later

test "a letter that's held up isn't sent if the find can no longer be suggested" {
  meanwhile = each(Meanwhile.all)
  play(() => {
    park = open_park()
    (ann, toy, lost) = (park.family("ann"), toy_at(park.pine, day: 27), lost_toy(park.pine))
    set_peer("smtp", :down)
    id = park.post(toy)
    wait(1m)
    match meanwhile {
      :nothing => {}
      :dismissed => ann.client.send(Server.suggestions.dismiss(ann.report_id, id))
      :claimed => ann.send_claim(id)
      :found_earlier => {
        _ = park.rita.send(Server.finds.update(id, Edit.of(toy, toy_at(park.pine, day: 26))))
      }
      :had_it_later => {
        later = Edit.of(lost, Loss { ..lost, last_had: feb(28) })
        _ = ann.client.send(Server.reports.update(ann.report_id, later))
      }
    }

    since = checkpoint()
    set_peer("smtp", :ok)
    wait(1h)
    expect letters_to("ann", since)
      == if meanwhile is :nothing { rabbit_letters(ann, [turned_up]) } else { [] }
  })
}

test "a family that reports while its toy is promised to another is mailed when that's undone" {
  play(() => {
    park = open_park()
    (bo, id) = (park.family("bo"), park.post(toy_at(park.pine)))
    bo.send_claim(id)
    park.decide(id, "bo", :approve)
    ann = park.family("ann")
    expect ann.suggested() == []
    expect letters_caused("ann", () => park.decide(id, "bo", :undo_approval))
      == rabbit_letters(ann, [turned_up])
  })
}

type Step = rule(Ruling) | set_retired(Bool) | redate(is_too_early: Bool)

// Bo is the one who claimed it.
fn take_step(park: Park, id: Str, step: Step) {
  match step {
    :rule(ruling) => park.decide(id, "bo", ruling)
    :set_retired(is_retired) => park.set_retired(id, is_retired)
    :redate(is_too_early) => {
      edited = toy_at(park.pine, day: if is_too_early { 26 } else { 28 })
      _ = park.rita.send(
        Server.finds.update(id, Edit.of(park.rita.send(Server.finds.posting(id)), edited))
      )
    }
  }
}

test "whatever rangers do to a find, a family is mailed just when it joins their list" (
  steps: List<Step>,
) {
  set_time_limit(120s)
  play(() => {
    park = open_park()
    (ann, bo, id) = (park.family("ann"), park.family("bo"), park.post(toy_at(park.pine)))
    bo.send_claim(id)
    for step in steps.first_items(12) {
      before = ann.suggested()
      letters =
        letters_caused("ann", () => take_step(park, id, step) catch e { expect e.kind is :invalid })
      has_joined = before.is_empty() and not ann.suggested().is_empty()
      expect letters == if has_joined { rabbit_letters(ann, [turned_up]) } else { [] }
    }
  })
}

test "a letter about a claim leads to the report that the claim is on" {
  play(() => {
    park = open_park()
    ann = park.family("ann")
    other_report = ann.client.send(Server.reports.add(lost_toy(park.pine)))
    set_peer("smtp", :down)
    id = park.post(toy_at(park.pine))
    ann.send_claim(id)
    park.decide(id, "ann", :approve)
    since = checkpoint()
    set_peer("smtp", :ok)
    wait(1h)
    expect letters_to("ann", since).has(rabbit_letters(ann, [approved])[0])
    expect letters_to("ann", since).filter(it => it.contains(other_report)) == []
  })
}
