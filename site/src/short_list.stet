// The finds that could be a family's, each with the reasons why.
import icons { Icon }
import ../../share/places { place_text }
import ../../src/find { Notice }
import ../../src/matching { Clues }
import ../../src/searches { Search }
import ../../src/suggestions { Suggestion }
import ./parts { KindTile }

pub view ShortList(search: Search) {
  <h2>"Could one of these be yours?"</h2>
  if search.suggested.is_empty() {
    <div class="empty">
      <Icon name={icons.binoculars}/>
      <p>"Nothing new fits your trip yet."</p>
      <small>"Things often turn up days later. We'll email you if something does."</small>
    </div>
  }
  for suggestion in search.suggested {
    <SuggestionCard report_id={search.id} suggestion={suggestion}/>
  }
  if search.dismissed_count > 0 {
    <p class="muted">
      "You've set aside {search.dismissed_count.with_noun("find", "finds")}. "
      <button class="link" on.click={await Server.suggestions.restore_dismissed(search.id)}>
        "Show again"
      </button>
    </p>
  }
}

view SuggestionCard(report_id: Text, suggestion: Suggestion) {
  live description = suggestion.notice.description

  <article class="card stack suggestion">
    <NoticeHeading notice={suggestion.notice} campground={suggestion.campground}/>
    <div class="row">
      <ClueBadges clues={suggestion.clues}/>
      <div class="row end">
        <button
          class="ghost"
          aria-label="Not ours: {@description}"
          on.click={await Server.suggestions.dismiss(report_id, suggestion.find_id)}
        >
          "Not ours"
        </button>
        <a
          class="button primary"
          aria-label="Claim: {@description}"
          href="/reports/{report_id}/claim/{suggestion.find_id}"
        >
          "Claim"
        </a>
      </div>
    </div>
  </article>
}

pub view NoticeHeading(notice: Notice, campground: Str) {
  <div class="lead">
    <KindTile kind={notice.kind}/>
    <div>
      <h3>{notice.description}</h3>
      <small class="muted">
        "Found {parts.day_text(notice.found_on)} at {place_text(campground, notice.place)}"
      </small>
    </div>
  </div>
}

pub view ClueBadges(clues: Clues) {
  if clues.is_at_their_site {
    <span class="badge success"><Icon name={icons.map_pin}/>"Same site"</span>
  }
  if clues.shared_words > 0 { <span class="badge success">"Similar description"</span> }
  <span class="badge">
    match clues.days_after_leaving {
      0 => "Found on checkout day"
      days if days < 0 => "Found during the stay"
      days => "Found {days.with_noun("day", "days")} after checkout"
    }
  </span>
}
