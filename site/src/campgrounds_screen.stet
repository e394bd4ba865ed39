// The campgrounds, and where each hands things back.
import editing { Draft }
import icons { Icon }
import widgets/dialog
import ../../src/account
import ../../src/campground { Campground }
import ../../src/campgrounds { ListedCampground }
import ./layout { Field }
import ./shell { Shell }

view CampgroundsScreen() at "/campgrounds" in Shell {
  live all = await Server.campgrounds.list()
  live me = await Server.account.me()
  live may_edit = @me.role is :head_ranger
  var is_adding = false

  <title>"Campgrounds"</title>
  <header>
    <hgroup>
      <h1>"Campgrounds"</h1>
      <p>"Families choose from these, and are told where to collect once a claim is approved."</p>
    </hgroup>
    if @may_edit {
      <button class="primary" on.click={@is_adding = true}>
        <Icon name={icons.plus}/>"Add a campground"
      </button>
    }
  </header>
  if @all.is_empty() {
    <p class="empty">"There are no campgrounds yet. A head ranger adds them here."</p>
  }
  <ul class="list">
    for listed in @all { <CampgroundRow listed={listed} may_edit={@may_edit}/> }
  </ul>
  if @is_adding { <NewCampground on.close={@is_adding = false}/> }
}

view CampgroundRow(listed: ListedCampground, may_edit: Bool) {
  var is_editing = false

  <li>
    <span class="tile"><Icon name={icons.trees}/></span>
    <div><strong>{listed.campground.name}</strong><small>{listed.campground.pickup}</small></div>
    if listed.campground.ships { <span class="badge">"Ships"</span> }
    if may_edit {
      <button aria-label="Edit {listed.campground.name}" on.click={@is_editing = true}>
        "Edit"
      </button>
    }
    if @is_editing {
      <CampgroundEditor listed={listed} on.close={@is_editing = false}/>
    }
  </li>
}

view NewCampground(on.close) {
  var draft = Draft<Campground>.blank()

  <dialog.Dialog aria-label="New campground" on.close={on.close()}>
    <h2>"New campground"</h2>
    <form
      edits={edit @draft}
      key={1}
      on.submit={
        _ = await Server.campgrounds.add(form)
        on.close()
      }
    >
      <CampgroundFields draft={edit @draft} on.cancel={on.close()}/>
    </form>
  </dialog.Dialog>
}

view CampgroundEditor(listed: ListedCampground, on.close) {
  var draft = Draft.of(listed.campground)

  <dialog.Dialog aria-label="Edit campground" on.close={on.close()}>
    <h2>"Edit campground"</h2>
    <form
      edits={edit @draft}
      key={listed.id}
      on.submit={
        await Server.campgrounds.update(listed.id, form)
        on.close()
      }
    >
      <CampgroundFields draft={edit @draft} on.cancel={on.close()}/>
    </form>
  </dialog.Dialog>
}

view CampgroundFields(edit draft: Draft<Campground>, on.cancel) {
  <Field label="Name" value={edit @draft.name} required/>
  <label>
    "Where and when to collect"
    <textarea
      value={edit @draft.pickup}
      placeholder="Entrance station, 8 am to 5 pm"
      required
    ></textarea>
  </label>
  <label><input type="checkbox" checked={edit @draft.ships}/> "Ships finds to families"</label>
  <footer>
    <button type="button" on.click={on.cancel()}>"Cancel"</button>
    <button class="primary">"Save"</button>
  </footer>
}
