// A claim, as the family that sent it sees it.
import ../../share/details { Topic }
import ../../src/approval { Slip }
import ../../src/claims { MovableClaim, OwnClaim }
import ../../src/family_claim { Outcome }
import ./own_parcel { ShippingChoices }
import ./parts { ParcelFacts }
import ./short_list { NoticeHeading }

// Gives a badge's words and its tone.
pub table outcome_look(outcome: Outcome) -> (Str, Literal) {
  :waiting       => ("Awaiting a ranger", "warning")
  :paused        => ("Paused", "warning")
  :approved      => ("Ready to collect", "success")
  :collected     => ("Back home", "success")
  :declined      => ("Declined", "danger")
  :not_collected => ("Not collected", "danger")
  :withdrawn     => ("Withdrawn", "")
  :unavailable   => ("No longer available", "")
}

pub view OutcomeBadge(outcome: Outcome, has_parcel: Bool) {
  (words, tone): (Str, Literal) = match outcome {
    :approved if has_parcel => ("To be shipped", "success")
    :collected if has_parcel => ("Shipped", "success")
    else => outcome_look(outcome)
  }

  <span class="badge outcome {tone}">{words}</span>
}

pub view OwnClaimCard(own: OwnClaim, may_renew: Bool) {
  <article class="card stack own-claim">
    <div class="spread">
      <NoticeHeading notice={own.notice} campground={own.campground}/>
      <OutcomeBadge outcome={own.outcome} has_parcel={own.parcel is not none}/>
    </div>
    if own.outcome is :approved {
      <p class="alert success">
        if own.parcel is none {
          "It's yours! Collect it at {own.campground}: {own.pickup}"
        } else {
          "It's yours! Until it's shipped, you can still collect it at {own.campground}: {own.pickup}"
        }
      </p>
      if own.slip is some(slip) {
        <PickupSlip slip={slip} has_parcel={own.parcel is not none}/>
      }
      <ShippingChoices own={own}/>
    } else if own.parcel is some(parcel) {
      <ParcelFacts parcel={parcel}/>
    } else if own.outcome is :paused {
      <p class="alert warning">
        "Rangers can't approve this claim. Reopen the report if you want this find."
      </p>
    }
    <div class="spread">
      <Answers own={own}/>
      if own.outcome is :waiting | :paused {
        <button
          class="ghost small"
          aria-label="Withdraw: {own.notice.description}"
          on.click={await Server.claims.withdraw(own.find_id)}
        >
          "Withdraw"
        </button>
      } else if own.outcome is :withdrawn and own.is_on_shelf and may_renew {
        <button
          class="small"
          aria-label="Send again: {own.notice.description}"
          on.click={await Server.claims.renew(own.find_id)}
        >
          "Send again"
        </button>
      }
    </div>
  </article>
}

view PickupSlip(slip: Slip, has_parcel: Bool) {
  opening = if has_parcel { "If you cancel shipping, please" } else { "Please" }

  <div class="pickup">
    <dl class="facts"><dt>"Pickup code"</dt><dd class="code">{slip.code}</dd></dl>
    <p>"Anyone who has the code can collect for you."</p>
    <p class="deadline">"{opening} collect by {parts.day_text(slip.collect_by)}."</p>
  </div>
}

pub view MovableClaimCard(report_id: Text, movable: MovableClaim) {
  <article class="card stack movable">
    <NoticeHeading notice={movable.notice} campground={movable.campground}/>
    <div class="spread">
      <p class="muted">
        "You claimed this under another report. That claim is withdrawn, and can move here with the same answers."
      </p>
      <button
        aria-label="Move the claim here: {movable.notice.description}"
        on.click={await Server.claims.move(report_id, movable.find_id)}
      >
        "Move the claim here"
      </button>
    </div>
  </article>
}

view Answers(own: OwnClaim) {
  <details>
    <summary>"Your answers"</summary>
    <dl class="facts">
      for topic in Topic.all if not own.answers.about(topic).is_blank() {
        <dt>{topic.question(own.notice.kind)}</dt>
        <dd>{own.answers.about(topic)}</dd>
      }
    </dl>
  </details>
}
