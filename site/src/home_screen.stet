// The first screen, which has a family's reports or the rangers' desk.
import icons { Icon }
import ../../src/account
import ../../src/family_claim { Outcome }
import ../../src/searches { Search }
import ./own_claim { OutcomeBadge }
import ./parts { KindTile }
import ./ranger_desk { RangerDesk }
import ./shell { Shell }
import ./welcome { HowItWorks }

view Home() at "/" in Shell {
  live me = await Server.account.me()
  live mine = await Server.searches.mine()

  if @me.role is :family { <FamilyHome mine={@mine}/> } else { <RangerDesk/> }
}

view FamilyHome(mine: List<Search>) {
  <header>
    <h1>
      if mine.is_empty() { "Left something behind?" } else { "Your lost items" }
    </h1>
    <a class="button primary" href="/reports/new"><Icon name={icons.plus}/>"Report a lost item"</a>
  </header>
  if mine.is_empty() { <HowItWorks/> }
  <div class="cards">
    for search in mine.sorted_by(it => it.is_closed) { <SearchCard search={search}/> }
  </div>
}

view SearchCard(search: Search) {
  <a class="card stack" href="/reports/{search.id}">
    <div class="lead">
      <KindTile kind={search.trip.kind}/>
      <div>
        <h2>{search.trip.title}</h2>
        <small class="muted">"Last had {parts.day_text(search.trip.last_had)}"</small>
      </div>
    </div>
    <p class="muted">{search.trip.stops.map(stop => stop.campground).join(" → ")}</p>
    <div class="row"><Progress search={search}/></div>
  </a>
}

const best_news_first: List<Outcome> = [:approved, :collected, :waiting, :paused]

view Progress(search: Search) {
  news = best_news_first
    .filter_map(outcome => search.claimed.first_where(it => it.outcome == outcome))
    .first()

  if news is some(own) {
    <OutcomeBadge outcome={own.outcome} has_parcel={own.parcel is not none}/>
  }
  if not search.suggested.is_empty() {
    <span class="badge primary">
      {search.suggested.size.with_noun("possible find", "possible finds")}
    </span>
  } else if news is none {
    <span class="badge">
      if search.is_closed { "Closed" } else { "Still looking" }
    </span>
  }
}
