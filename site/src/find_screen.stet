// One find, with its claims, for a ranger to decide.
import calls
import icons { Icon }
import widgets/dialog
import widgets/relative_time { RelativeTime }
import ../../share/details { Details, Topic }
import ../../share/places { place_text }
import ../../src/cases { Claimant }
import ../../src/decisions
import ../../src/event { Ruling }
import ../../src/history { Entry }
import ./claimant_card { ClaimantCard }
import ./finds_screen { StageBadge }
import ./parts
import ./shell { Shell }

view FindScreen(id: Text) at "/finds/{id}" in Shell {
  live case = await Server.cases.one(id)
  live found = @case.find
  live decision = calls.deciding_on(@case.version)

  action rule(claimant: Claimant, ruling: Ruling) {
    skip if running

    if ruling is :hand_over
        and not await dialog.confirm(
          "Hand it over to {claimant.name}?",
          detail: "This can't be undone.",
          accept: "Yes, they have it",
        ) {
      return
    }

    await Server.decisions.decide(@decision.seen, claimant.family_id, ruling)
  }

  action retire() {
    skip if running

    if await dialog.confirm(
      "Retire this find?",
      detail: "Do this if it was donated, thrown away or posted by mistake. Families will no longer be offered it.",
      accept: "Retire it",
    ) {
      await Server.decisions.set_retired(@decision.seen, true)
    }
  }

  <title>{@found.description}</title>
  <header>
    <hgroup>
      <h1>{@found.description}</h1>
      <p>
        "Found {parts.day_text(@found.found_on)} at {place_text(@found.campground, @found.place)}"
      </p>
    </hgroup>
    <StageBadge stage={@found.stage}/>
    if @found.stage is :unclaimed | :claimed {
      <a class="button" href="/finds/{id}/edit">"Edit"</a>
      <button class="ghost" on.click={retire()}>"Retire"</button>
    } else if @found.stage is :retired {
      <button on.click={await Server.decisions.set_retired(@decision.seen, false)}>
        "Put back on the shelf"
      </button>
    }
  </header>
  <div class="with-aside">
    <div class="stack">
      if @case.claimants.is_empty() { <p class="empty">"Nobody has claimed it yet."</p> }
      for claimant in @case.claimants {
        <ClaimantCard claimant={claimant} on.rule={rule(claimant, value)}/>
      }
    </div>
    <aside class="stack">
      <WithheldCard withheld={@case.withheld}/>
      <HistoryCard entries={@case.history}/>
    </aside>
  </div>
}

view WithheldCard(withheld: Details) {
  <div class="card stack withheld">
    <h2><Icon name={icons.eye_off}/>"Withheld details"</h2>
    <dl class="facts">
      for topic in Topic.all if not withheld.about(topic).is_blank() {
        <dt>{topic.label}</dt>
        <dd>{withheld.about(topic)}</dd>
      }
    </dl>
  </div>
}

view HistoryCard(entries: List<Entry>) {
  <div class="card stack history">
    <h2>"History"</h2>
    <ol class="trail">
      for i, entry in entries key i {
        <li>
          <span>{entry.text}</span><small><RelativeTime at={entry.at} is_past={true}/></small>
        </li>
      }
    </ol>
  </div>
}
