// What the server saves, and the rules that it follows. Rows are held in memory, and each change is
// synced to a log on disk before the reply is sent.
import server/members
import server/private_rows { Private }
import server/saved_state
import server/store
import ../share/details { Details }
import ./approval { Approval, ApprovalIndexes }
import ./campground { Campground }
import ./event { Event }
import ./family_claim { Claim, ClaimIndexes, ClaimKey, Statement }
import ./find { Find, FindIndexes }
import ./report { Report, ReportIndexes }
import ./roles { Role }
import ./rules
import ./shipment { Shipment }

// A form shows the message that follows each `where`.
pub type UserName = Text
  where not it.is_blank() and it.char_count() <= 100, "Enter a name of up to 100 characters."

pub data Withheld { noted: Details }

pub type State {
  // By user id. Show these to others, and not email addresses.
  pub names: store.Table<Text, UserName> = store.Table(),
  pub campgrounds: store.Table<Text, Campground> = store.Table(),                         // by id
  pub finds: store.Table<Text, Find, store.InMemory, FindIndexes> = store.Table(),        // by id
  pub withheld: store.Table<Text, Private<Withheld>> = store.Table(),                     // by find
  pub reports: store.Table<Text, Report, store.InMemory, ReportIndexes> = store.Table(),  // by id
  pub claims: store.Table<ClaimKey, Claim, store.InMemory, ClaimIndexes> = store.Table(),
  pub statements: store.Table<ClaimKey, Private<Statement>> = store.Table(),
  pub events: store.Table<(Text, Text), Event> = store.Table(),  // by find and id

  // These two are by find.
  pub approvals: store.Table<Text, Approval, store.InMemory, ApprovalIndexes> = store.Table(),
  pub shipments: store.Table<Text, Shipment> = store.Table(),

  // By user id, an id that was made when they last stopped being a ranger.
  pub former_rangers: store.Table<Text, Text> = store.Table(),
}

pub State is store.Tables

// Ids sort in the order that they were made, even if the clock is set back, which times don't.
pub fn State.was_ranger_since_posting(self, user_id: Str, find_id: Str) -> Bool {
  @former_rangers.get(user_id) is some(stopped) and find_id < stopped
}

// Withheld details belong to the rangers as a group. Only `access.withheld` can read them back.
pub fn for_rangers(noted: Details) -> Private<Withheld> { Private("rangers", Withheld { noted }) }

pub const database = saved_state.Database<State>.new()

// Users sign in with an email address that they've shown is theirs. Their session is in a cookie.
pub const store_options: saved_state.Options = saved_state.Options {
  members: members.Options {
    token_transport: :cookie,
    names: :confirmed_emails,
    // This lets one head ranger remove another who has left.
    top_role: Role.head_ranger.rank(),
  },
}

pub State is saved_state.Stored {
  keeps_members = true
  keeps_jobs = true
  staff_role = Role.ranger.rank()  // The lowest rank for an export that takes `Staff`.

  // This runs after every change, whichever mutation, job or sign-up made it. If a rule is broken,
  // nothing is saved. `stet prove` shows that no change can break one.
  fn rules(before: State, after: State, edit tx: saved_state.Tx) {
    // A new table won't compile until it's listed here, as a reminder to give it rules.
    State {
      names: _,
      campgrounds: _,
      finds: _,
      withheld: _,
      reports: _,
      claims: _,
      statements: _,
      events: _,
      approvals: _,
      shipments: _,
      former_rangers: _,
    } = after

    rules.for_people_and_places(before, after, edit tx)
    rules.for_finds(before, after, edit tx)
    rules.for_reports(before, after, edit tx)
    rules.for_claims(before, after, edit tx)
    rules.for_answers(before, after, edit tx)
    rules.for_approvals(before, after, edit tx)
    rules.for_shipping(before, after, edit tx)

    // Only a function that has such a line passes those of its helpers on, for each change to
    // prove.
    proved require true
  }
}
