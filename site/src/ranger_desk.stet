// A ranger's first screen.
import calls
import icons { Icon }
import ../../share/places { place_text }
import ../../src/desk { Chore }
import ../../src/lookup { Typed }
import ./claimant_card { AgreementRing }
import ./layout { Field }
import ./parts { DeadlineNote, KindTile }

pub view RangerDesk() {
  var search: Typed = ""
  live latest = Server.desk.today(search: @search)
  live shown = calls.keep_previous(@latest)

  <header>
    <h1>"Ranger desk"</h1>
    <a class="button primary" href="/finds/new"><Icon name={icons.plus}/>"Post a find"</a>
  </header>
  if @shown.value is some(today) {
    if not today.has_campgrounds {
      <p class="alert warning">
        <span>
          "Nothing can be posted until a head ranger "
          <a href="/campgrounds">"adds a campground"</a> "."
        </span>
      </p>
    }
    <dl class="stats">
      <div><dt>"Finds on the shelf"</dt><dd>"{today.shelf_count}"</dd></div>
      <div><dt>"Still missing"</dt><dd>"{today.missing_count}"</dd></div>
      <div><dt>"Returned to families"</dt><dd>"{today.returned_count}"</dd></div>
    </dl>
    // It may have a pickup code in it, and a kiosk's device is shared.
    <Field
      label="Search by name, find, place or six-digit pickup code"
      type="search"
      value={edit @search}
      maxlength="100"
      autocomplete="off"
      data-never-store=""
    />
    <div class="columns" aria-busy={@shown.is_stale}>
      <ChoreList
        heading="Claims to decide"
        chores={today.to_decide}
        empty="No claims are waiting."
        is_narrowed={today.is_narrowed}
      />
      <ChoreList
        heading="Awaiting pickup"
        chores={today.to_hand_over}
        empty="Nothing is waiting to be collected."
        is_narrowed={today.is_narrowed}
      />
      <ChoreList
        heading="To ship"
        chores={today.to_ship}
        empty="Nothing is waiting to be shipped."
        is_narrowed={today.is_narrowed}
      />
    </div>
  }
}

view ChoreList(heading: Str, chores: List<Chore>, empty: Str, is_narrowed: Bool) {
  <section class="stack">
    <h2>{heading}</h2>
    if chores.is_empty() {
      <p class="empty">
        if is_narrowed { "Nothing matches." } else { {empty} }
      </p>
    }
    for chore in chores key chore.find.id {
      <a class="card lead chore" href="/finds/{chore.find.id}">
        <KindTile kind={chore.find.kind}/>
        <div>
          <h3>{chore.find.description}</h3>
          <p>
            {chore.family}
            if chore.rival_count > 0 { " and {chore.rival_count.with_noun("other", "others")}" }
          </p>
          <small class="muted">{place_text(chore.find.campground, chore.find.place)}</small>
          if chore.find.stage is :promised and chore.deadline is some(deadline) {
            <DeadlineNote deadline={deadline}/>
          }
        </div>
        <AgreementRing percent={chore.percent}/>
      </a>
    }
  </section>
}
