import calls { Edit }
import server/scenarios
import ./finds
import ./main { play }
import ./park { feb, lost_toy, open_park, toy_at }
import ./reports
import ./searches

with scenarios

test "a find from before they last had it isn't suggested, or shown to a direct call" {
  play(() => {
    park = open_park()
    early = park.post(toy_at(park.pine, description: "Early", day: 26))
    _ = park.post(toy_at(park.pine, description: "Same day", day: 27))
    ann = park.family("ann")
    expect ann.suggested() == ["Same day"]
    expect ann.client.send(Server.suggestions.one(ann.report_id, early)) fails e
      and e.kind is :not_found
    expect ann.client.send(Server.suggestions.dismiss(ann.report_id, early)) fails e
      and e.kind is :not_found
  })
}

test "the list follows a correction to either date, and is empty while the report is closed" {
  play(() => {
    park = open_park()
    (ann, toy, lost) = (park.family("ann"), toy_at(park.pine), lost_toy(park.pine))
    id = park.post(toy)
    _ = park.rita.send(Server.finds.update(id, Edit.of(toy, toy_at(park.pine, day: 26))))
    expect ann.suggested() == []
    _ = ann.client.send(Server.reports.update(ann.report_id, Edit.of(lost, Loss {
      ..lost,
      last_had: feb(26),
    })))

    expect ann.suggested() == ["Stuffed rabbit"]
    ann.close_report()
    expect ann.suggested() == []
  })
}

test "dismissing a find brings up the next, for that family alone" {
  play(() => {
    park = open_park()
    (ann, bo) = (park.family("ann"), park.family("bo"))
    names: List<find.Description> = ["B", "C", "D", "E", "F", "G"]
    ids = names.map(name => park.post(toy_at(park.pine, description: name)))
    ann.client.send(Server.suggestions.dismiss(ann.report_id, ids[0]))
    expect ann.suggested() == ["C", "D", "E", "F", "G"]
    expect bo.suggested() == ["B", "C", "D", "E", "F"]
    ann.client.send(Server.suggestions.restore_dismissed(ann.report_id))
    expect ann.suggested() == bo.suggested()
    expect bo.client.send(Server.searches.one(ann.report_id)) fails e and e.kind is :not_found
  })
}
