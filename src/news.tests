import calls { Edit }
import server/scenarios { checkpoint, last_as_reply, wait }
import ./finds
import ./main { play }
import ./park { open_park, toy_at }

with scenarios

// Returns the one email that `step` causes to be sent to someone, or "" if there's none.
fn mail_to(name: Str, step: fn() fails calls.CallError) -> Text {
  wait(1m)
  since = checkpoint()
  step()
  wait(1m)
  sent = since.outgoing_calls("MAIL {name}@example.com")
  expect sent.size <= 1
  if sent.is_empty() { "" } else { copy last_as_reply(sent).body }
}

test "a family is mailed once about a find, and only when it comes to fit" {
  play(() => {
    park = open_park()
    (ann, early, fitting) = (park.family("ann"), toy_at(park.pine, day: 26), toy_at(park.pine))
    expect mail_to("ann", () => { _ = park.post(early) }) == ""
    expect mail_to("ann", () => { _ = park.post(fitting) })
        .lines()
        .filter(it => not it.is_blank())
        .join("|")
      == "Something has turned up that could be yours.|Stuffed rabbit, found at Pine Flat|https://app.example/reports/{ann.report_id}"

    id = park.post(early)
    redated = Server.finds.update(id, Edit.of(early, fitting))
    expect mail_to("ann", () => { _ = park.rita.send(redated) }).contains("could be yours")
    reworded = Server.finds.update(id, Edit.of(fitting, toy_at(park.pine, description: "Bunny")))
    expect mail_to("ann", () => { _ = park.rita.send(reworded) }) == ""
  })
}

test "families are mailed each decision about their claims" {
  play(() => {
    park = open_park()
    (_, _, id) = park.contested_find()
    expect mail_to("bo", () => park.decide(id, "bo", :decline)).contains("doesn't think")
    expect mail_to("bo", () => park.decide(id, "bo", :reconsider)).contains("another look")
    expect mail_to("ann", () => park.decide(id, "ann", :approve)).contains("Entrance kiosk")
    expect mail_to("bo", () => park.decide(id, "ann", :hand_over)).contains("no longer available")
  })
}
