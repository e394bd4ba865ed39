// One of a family's reports, and what has turned up for it.
import widgets/dialog
import ../../src/claims
import ../../src/reports
import ../../src/searches { Search }
import ./own_claim { MovableClaimCard, OwnClaimCard }
import ./parts
import ./shell { Shell }
import ./short_list { ShortList }
import ./trip_line { TripLine }

view ReportScreen(id: Text) at "/reports/{id}" in Shell {
  live search = await Server.searches.one(id)
  live movable = await Server.claims.movable(id)

  <title>{@search.trip.title}</title>
  <hgroup>
    <h1>{@search.trip.title}</h1>
    <p>"{@search.trip.kind.label}, last had {parts.day_text(@search.trip.last_had)}"</p>
  </hgroup>
  <div class="with-aside">
    <div class="stack">
      if not @search.claimed.is_empty() { <h2>"Your claims"</h2> }
      for own in @search.claimed {
        <OwnClaimCard own={own} may_renew={@search.is_looking}/>
      }
      if not @movable.is_empty() { <h2>"Did you mean to claim it for this report?"</h2> }
      for offer in @movable { <MovableClaimCard report_id={id} movable={offer}/> }
      if @search.is_closed {
        <p class="alert">"You've closed this report, so we're no longer looking."</p>
      } else if @search.is_looking {
        <ShortList search={@search}/>
      }
    </div>
    <aside class="card stack">
      <h2>"Your trip"</h2>
      <TripLine trip={@search.trip}/>
      <ReportButtons search={@search}/>
    </aside>
  </div>
}

view ReportButtons(search: Search) {
  action close() {
    skip if running

    if await dialog.confirm(
      "Stop looking for it?",
      detail: "Any undecided claims will be withdrawn. You can reopen the report later.",
      accept: "Close the report",
    ) {
      await Server.reports.close(search.id)
    }
  }

  <div class="row">
    if search.is_closed {
      <button on.click={await Server.reports.reopen(search.id)}>"Reopen"</button>
    } else if search.is_looking {
      <a class="button" href="/reports/{search.id}/edit">"Edit"</a>
      <button class="ghost" on.click={close()}>"Stop looking"</button>
    }
  </div>
}
