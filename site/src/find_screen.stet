// One find, with its claims, for a ranger to decide.
import calls
import icons { Icon }
import widgets/dialog
import widgets/relative_time { RelativeTime }
import ../../share/details { Details, Topic }
import ../../share/places { place_text }
import ../../src/cases { Claimant }
import ../../src/decisions
import ../../src/event { Ruling }
import ../../src/history { Entry }
import ./claimant_card { ClaimantCard }
import ./finds_screen { StageBadge }
import ./layout { Field }
import ./parts { DeadlineNote, ParcelFacts }
import ./shell { Shell }

view FindScreen(id: Text) at "/finds/{id}" in Shell {
  live case = await Server.cases.one(id)
  live found = @case.find
  live decision = calls.deciding_on(@case.version)
  var at_kiosk: Claimant? = none

  action rule(claimant: Claimant, ruling: Ruling) {
    skip if running

    if ruling is :hand_over and @case.deadline is not none {
      @at_kiosk = claimant
      return
    }

    if ruling is :hand_over
        and not await dialog.confirm(
          "Hand it over to {claimant.name}?",
          detail: "This can't be undone.",
          accept: "Yes, they have it",
        ) {
      return
    }

    await Server.decisions.decide(@decision.seen, claimant.family_id, ruling)
  }

  fn ship(tracking: Text?) {
    claimant = @case.claimants.first_where(it => it.outcome is :approved) else return
    if await dialog.confirm(
      "Mark it shipped to {claimant.name}?",
      detail: "This can't be undone.",
      accept: "Yes, it's shipped",
    ) {
      await Server.decisions.ship(@decision.seen, claimant.family_id, tracking else "")
    }
  }

  action retire() {
    skip if running

    if await dialog.confirm(
      "Retire this find?",
      detail: "Do this if it was donated, thrown away or posted by mistake. Families will no longer be offered it.",
      accept: "Retire it",
    ) {
      await Server.decisions.set_retired(@decision.seen, true)
    }
  }

  <title>{@found.description}</title>
  <header>
    <hgroup>
      <h1>{@found.description}</h1>
      <p>
        "Found {parts.day_text(@found.found_on)} at {place_text(@found.campground, @found.place)}"
      </p>
    </hgroup>
    <StageBadge stage={@found.stage}/>
    if @found.stage is :promised and @case.deadline is some(deadline) {
      <DeadlineNote deadline={deadline}/>
    }
    if @found.stage is :unclaimed | :claimed {
      <a class="button" href="/finds/{id}/edit">"Edit"</a>
      <button class="ghost" on.click={retire()}>"Retire"</button>
    } else if @found.stage is :retired {
      <button on.click={await Server.decisions.set_retired(@decision.seen, false)}>
        "Put back on the shelf"
      </button>
    }
  </header>
  <div class="with-aside">
    <div class="stack">
      if @case.parcel is some(parcel) {
        <div class="card stack shipping">
          <h2><Icon name={icons.package}/>"Shipping"</h2>
          <ParcelFacts parcel={parcel}/>
          if @found.stage is :to_ship {
            <form on.submit={await ship(form)}>
              <Field label="Tracking number, if any" name="tracking" autocomplete="off"/>
              <footer><button class="primary">"Mark it shipped"</button></footer>
            </form>
          }
        </div>
      }
      if @case.claimants.is_empty() { <p class="empty">"Nobody has claimed it yet."</p> }
      for claimant in @case.claimants {
        <ClaimantCard
          claimant={claimant}
          is_overdue={@case.deadline?.is_overdue == true}
          has_parcel={@case.parcel is not none}
          on.rule={rule(claimant, value)}
        />
      }
    </div>
    <aside class="stack">
      <WithheldCard withheld={@case.withheld}/>
      <HistoryCard entries={@case.history}/>
    </aside>
  </div>
  if @at_kiosk is some(claimant) {
    <HandoverDialog
      name={claimant.name}
      may_skip_code={@case.may_skip_code}
      on.code={await Server.decisions.hand_over(@decision.seen, claimant.family_id, value)}
      on.skip={await Server.decisions.decide(@decision.seen, claimant.family_id, :hand_over)}
      on.close={@at_kiosk = none}
    />
  }
}

view HandoverDialog(name: Str, may_skip_code: Bool, on.code: Text, on.skip, on.close) {
  fn hand_over(code: Text) {
    await on.code(code)
    await on.close()
  }

  <dialog.Dialog aria-label="Handover" on.close={on.close()}>
    <h2>"Hand it over to {name}?"</h2>
    <p>"Ask for the six-digit code that the family was sent. This can't be undone."</p>
    <form on.submit={await hand_over(form)}>
      <Field
        label="Pickup code"
        name="code"
        inputmode="numeric"
        autocomplete="off"
        data-never-store=""
        required
      />
      if may_skip_code {
        <div>
          <button
            type="button"
            class="link"
            on.click={
              await on.skip()
              await on.close()
            }
          >
            "Hand it over without a code"
          </button>
        </div>
      }
      <footer>
        <button type="button" on.click={on.close()}>"Cancel"</button>
        <button class="primary">"Yes, they have it"</button>
      </footer>
    </form>
  </dialog.Dialog>
}

view WithheldCard(withheld: Details) {
  <div class="card stack withheld">
    <h2><Icon name={icons.eye_off}/>"Withheld details"</h2>
    <dl class="facts">
      for topic in Topic.all if not withheld.about(topic).is_blank() {
        <dt>{topic.label}</dt>
        <dd>{withheld.about(topic)}</dd>
      }
    </dl>
  </div>
}

view HistoryCard(entries: List<Entry>) {
  <div class="card stack history">
    <h2>"History"</h2>
    <ol class="trail">
      for i, entry in entries key i {
        <li>
          <span>{entry.text}</span><small><RelativeTime at={entry.at} is_past={true}/></small>
        </li>
      }
    </ol>
  </div>
}
