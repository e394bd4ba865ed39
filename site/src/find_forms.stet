// The screens where a ranger posts a find or corrects one.
import editing { Draft }
import icons { Icon }
import locale
import router
import ../../src/campgrounds { ListedCampground }
import ../../src/finds { Posting }
import ./form_fields { CampgroundField, DetailFields, KindPicker }
import ./layout { Field }
import ./shell { Shell }

view NewFind() at "/finds/new" in Shell {
  live choices = await Server.campgrounds.list()
  var today = locale.local_date(Clock.now())
  var draft = Draft<Posting>.blank()
    .preset((edit new) => if @today is some(day) { new.notice.found_on.set(day) })

  <title>"Post a find"</title>
  <h1>"Post a find"</h1>
  <form
    class="reading-width"
    edits={edit @draft}
    key={1}
    on.submit={
      id = await Server.finds.post(form)
      router.push("/finds/{id}")
    }
  >
    <PostingFields draft={edit @draft} choices={@choices}/>
    <footer>
      <button type="button" on.click={router.push("/finds")}>"Cancel"</button>
      <button class="primary">"Post this find"</button>
    </footer>
  </form>
}

view EditFind(id: Text) at "/finds/{id}/edit" in Shell {
  live choices = await Server.campgrounds.list()
  live saved = await Server.finds.posting(id)
  var draft = Draft.of(@saved)

  <title>"Edit a find"</title>
  <h1>"Edit a find"</h1>
  <form
    class="reading-width"
    edits={edit @draft}
    key={id}
    on.submit={
      await Server.finds.update(id, form)
      router.push("/finds/{id}")
    }
  >
    <PostingFields draft={edit @draft} choices={@choices}/>
    <footer>
      <button type="button" on.click={router.push("/finds/{id}")}>"Cancel"</button>
      <button class="primary">"Save"</button>
    </footer>
  </form>
}

view PostingFields(edit draft: Draft<Posting>, choices: List<ListedCampground>) {
  <div class="card stack">
    <hgroup>
      <h2><Icon name={icons.eye}/>"What families will see"</h2>
      <p>"Say just enough for its owner to wonder whether it's theirs."</p>
    </hgroup>
    <KindPicker kind={edit @draft.notice.kind}/>
    <Field
      label="Public description"
      value={edit @draft.notice.description}
      placeholder="Child's rain jacket"
      required
    />
    <div class="columns">
      <CampgroundField id={edit @draft.notice.campground_id} choices={choices}/>
      <Field label="Site or spot" value={edit @draft.notice.place} placeholder="Site 14"/>
      <Field label="Found on" type="date" value={edit @draft.notice.found_on} required/>
    </div>
  </div>
  <div class="card stack withheld">
    <hgroup>
      <h2><Icon name={icons.eye_off}/>"Withheld details"</h2>
      <p>
        "Only rangers see these. Note two or three. Claimants are asked all five, whichever you fill in."
      </p>
    </hgroup>
    <DetailFields draft={edit @draft.withheld} kind={@draft.notice.kind.value() else :other}/>
  </div>
}
