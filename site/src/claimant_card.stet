// A claim as rangers see it, with each answer beside what was withheld.
import widgets/relative_time { RelativeTime }
import ../../src/agreement { Comparison, Verdict }
import ../../src/cases { Claimant }
import ../../src/event { Ruling }
import ../../src/family_claim { Outcome }
import ./own_claim { OutcomeBadge }
import ./parts
import ./short_list { ClueBadges }
import ./trip_line { TripLine }

pub view ClaimantCard(claimant: Claimant, is_overdue: Bool, has_parcel: Bool, on.rule: Ruling) {
  <article class="card stack claimant">
    <div class="lead">
      <AgreementRing percent={claimant.agreement.percent}/>
      <div>
        <h2>{claimant.name}</h2>
        <small class="muted">
          "{claimant.email}, claimed " <RelativeTime at={claimant.sent_at} is_past={true}/>
        </small>
      </div>
      if claimant.outcome is not :waiting {
        <OutcomeBadge outcome={claimant.outcome} has_parcel={has_parcel}/>
      }
    </div>
    <ul class="comparisons">
      for line in claimant.agreement.lines { <ComparisonRow line={line}/> }
    </ul>
    <Circumstances claimant={claimant}/>
    <div class="row">
      for (ruling, label) in buttons_for(claimant.outcome, is_overdue) key ruling {
        <button
          class.primary={ruling is :approve | :hand_over and not has_parcel}
          aria-label="{label}: {claimant.name}"
          on.click={on.rule(ruling)}
        >
          {label}
        </button>
      }
    </div>
  </article>
}

fn buttons_for(outcome: Outcome, is_overdue: Bool) -> List<(Ruling, Text)> {
  match outcome {
    :waiting => [(:approve, "Approve"), (:decline, "Decline")]
    :paused => [(:decline, "Decline")]
    :approved if is_overdue => buttons_for(:approved, false) + [(:release, "Release")]
    :approved => [(:hand_over, "Hand it over"), (:undo_approval, "Undo approval")]
    :declined | :not_collected => [(:reconsider, "Reconsider")]
    :collected | :withdrawn | :unavailable => []
  }
}

table tone_of(percent: Int) -> Literal {
  75..=100 => "success"
  40..=74  => "warning"
  else     => "danger"
}

pub view AgreementRing(percent: Int) {
  <span class="ring {tone_of(percent)}" role="img" aria-label="{percent}% agreement">
    <svg viewBox="0 0 36 36">
      <circle class="track" cx="18" cy="18" r="16"/>
      <circle cx="18" cy="18" r="16" pathLength="100" stroke-dasharray="{percent} 100"/>
    </svg>
    "{percent}%"
  </span>
}

table verdict_look(verdict: Verdict) -> (Str, Literal) {
  :agrees     => ("Agrees", "success")
  :close      => ("Close", "warning")
  :differs    => ("Differs", "danger")
  :unanswered => ("No answer", "")
  :not_noted  => ("Check the item", "")
}

view ComparisonRow(line: Comparison) {
  (words, tone) = verdict_look(line.verdict)

  <li>
    <span><small>"{line.topic.label} noted "</small>{or_dash(line.noted)}</span>
    <span><small>"They say "</small>{or_dash(line.answer)}</span>
    <span class="status {tone}">{words}</span>
  </li>
}

fn or_dash(text: Str) -> Text {
  if text.is_blank() { "—" } else { text }
}

// What else speaks for or against the claim.
view Circumstances(claimant: Claimant) {
  others = claimant.other_claims

  if not claimant.paused_for.is_empty() {
    <p class="alert warning">{claimant.paused_for.map(it => Text(it.reason)).join(" ")}</p>
  }
  if others.any(it => it is :approved | :collected) {
    <p class="alert warning">"They've already been given another find for this lost item."</p>
  }
  <div class="row">
    if claimant.clues is some(clues) {
      <ClueBadges clues={clues}/>
    } else {
      <span class="badge danger">"No longer fits their trip"</span>
    }
    if not others.is_empty() {
      <span class="badge warning">
        "Also claimed {others.size.with_noun("other find", "other finds")}"
      </span>
    }
  </div>
  <details>
    <summary>
      "Lost “{claimant.trip.title}”, last had {parts.day_text(claimant.trip.last_had)}"
    </summary>
    <TripLine trip={claimant.trip}/>
  </details>
}
