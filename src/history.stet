// The record of what rangers have done to each find.
import server/backend { Staff, Tx }
import ./account
import ./event { Event, Happening }
import ./state { State }

pub data Entry { at: Moment, text: Text }

pub fn record(edit db: State, edit tx: Tx, find_id: Str, happening: Happening) {
  db.events.insert((find_id, tx.new_id()), Event { at: tx.now, ranger_id: tx.user_id, happening })
}

pub fn has_ruling(db: State, find_id: Str, family_id: Str) -> Bool {
  db.events.all()
    .under(find_id)
    .values()
    .any(past => past.happening is :ruled(_, id) and id == family_id)
}

pub fn newest_first(db: State, _staff: Staff, find_id: Str) -> List<Entry> {
  db.events.all().under(find_id).reversed().values().map(past => Entry {
    at: past.at,
    text: "{account.name_of(db, past.ranger_id)} {in_words(db, past.happening)}",
  })
}

fn in_words(db: State, happening: Happening) -> Text {
  match happening {
    :posted => "posted it"
    :edited => "edited it"
    :retired => "retired it"
    :restored => "put it back on the shelf"
    :ruled(:approve, id) => "approved the claim by {account.name_of(db, id)}"
    :ruled(:decline, id) => "declined the claim by {account.name_of(db, id)}"
    :ruled(:reconsider, id) => "reopened the claim by {account.name_of(db, id)}"
    :ruled(:undo_approval, id) => "undid the approval for {account.name_of(db, id)}"
    :ruled(:hand_over, id) => "handed it over to {account.name_of(db, id)}"
    :ruled(:release, id) => "released it, since {account.name_of(db, id)} hadn't collected it"
    :handed_over_without_code(id) => "handed it over to {account.name_of(db, id)} without a code"
    :shipped(id) => "shipped it to {account.name_of(db, id)}"
  }
}
