// The screens where a family reports a loss or corrects its report.
import editing { Draft }
import icons { Icon }
import router
import ../../src/campgrounds { ListedCampground }
import ../../src/report { Loss, Stay }
import ../../src/reports
import ./form_fields { CampgroundField, KindPicker }
import ./layout { Field }
import ./shell { Shell }

view NewReport() at "/reports/new" in Shell {
  live choices = await Server.campgrounds.list()
  var draft = Draft<Loss>.blank().preset((edit new) => new.stays.add().id.set(0))

  <title>"Report a lost item"</title>
  <h1>"Report a lost item"</h1>
  if @choices.is_empty() {
    <p class="alert warning">
      "The rangers haven't listed their campgrounds yet. Please try again soon."
    </p>
  }
  <form
    class="reading-width"
    edits={edit @draft}
    key={1}
    on.submit={
      id = await Server.reports.add(form)
      router.push("/reports/{id}")
    }
  >
    <LossFields draft={edit @draft} choices={@choices}/>
    <footer>
      <button type="button" on.click={router.push("/")}>"Cancel"</button>
      <button class="primary">"Look for it"</button>
    </footer>
  </form>
}

view EditReport(id: Text) at "/reports/{id}/edit" in Shell {
  live choices = await Server.campgrounds.list()
  live saved = await Server.reports.loss(id)
  var draft = Draft.of(@saved)

  <title>"Edit your report"</title>
  <h1>"Edit your report"</h1>
  <form
    class="reading-width"
    edits={edit @draft}
    key={id}
    on.submit={
      await Server.reports.update(id, form)
      router.push("/reports/{id}")
    }
  >
    <LossFields draft={edit @draft} choices={@choices}/>
    <footer>
      <button type="button" on.click={router.push("/reports/{id}")}>"Cancel"</button>
      <button class="primary">"Save"</button>
    </footer>
  </form>
}

view LossFields(edit draft: Draft<Loss>, choices: List<ListedCampground>) {
  <div class="card stack">
    <h2><Icon name={icons.search}/>"What you lost"</h2>
    <KindPicker kind={edit @draft.kind}/>
    <div class="columns">
      <Field label="What is it?" value={edit @draft.title} placeholder="Stuffed rabbit" required/>
      <Field label="When did you last have it?" type="date" value={edit @draft.last_had} required/>
    </div>
    <small class="muted">
      "Choose the last day that you're sure of. We never suggest anything found before then."
    </small>
  </div>
  <div class="card stack">
    <h2><Icon name={icons.route}/>"Where you stayed"</h2>
    for i, _stay in @draft.stays {
      <div class="stay" role="group" aria-label="Stay {i + 1}">
        <StayFields stay={edit @draft.stays[i]} choices={choices}/>
        if @draft.stays.size > 1 {
          <button
            type="button"
            class="ghost icon"
            aria-label="Remove stay {i + 1}"
            on.click={_ = @draft.stays.remove(i)}
          >
            <Icon name={icons.x}/>
          </button>
        }
      </div>
    }
    <div>
      <button type="button" on.click={@draft.stays.add().id.set(Random.below(1 << 50))}>
        <Icon name={icons.plus}/>"Add another stay"
      </button>
    </div>
  </div>
}

view StayFields(edit stay: Draft<Stay>, choices: List<ListedCampground>) {
  <div class="columns">
    <CampgroundField id={edit @stay.campground_id} choices={choices}/>
    <Field label="Site (optional)" value={edit @stay.site}/>
    <Field label="Arrived" type="date" value={edit @stay.arrived} required/>
    <Field label="Left" type="date" value={edit @stay.left} required/>
  </div>
}
