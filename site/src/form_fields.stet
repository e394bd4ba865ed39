// Fields that both rangers and families fill in.
import editing { Draft }
import icons { Icon }
import ../../share/details { Details, Topic }
import ../../share/kinds { Kind }
import ../../src/campgrounds { ListedCampground }
import ./layout { Field }
import ./parts

pub view KindPicker(edit kind: Draft<Kind>) {
  <fieldset class="kinds">
    <legend>"What kind of thing is it?"</legend>
    for choice in Kind.all {
      <label>
        <input type="radio" value={choice.name} checked={edit @kind}/>
        <Icon name={parts.kind_icon(choice)}/>
        {choice.label}
      </label>
    }
  </fieldset>
}

pub view CampgroundField(edit id: Draft<Text>, choices: List<ListedCampground>) {
  <div>
    <label>
      "Campground"
      <select value={edit @id} required>
        <option value="">"Choose…"</option>
        for listed in choices {
          <option value={listed.id}>{listed.campground.name}</option>
        }
      </select>
    </label>
  </div>
}

// What's typed here is kept off the device, which may be a shared one at a ranger station.
pub view DetailFields(edit draft: Draft<Details>, kind: Kind) {
  <div class="columns">
    <DetailField label={Topic.color.question(kind)} answer={edit @draft.color}/>
    <DetailField label={Topic.brand.question(kind)} answer={edit @draft.brand}/>
  </div>
  <DetailField label={Topic.marking.question(kind)} answer={edit @draft.marking}/>
  <DetailField label={Topic.wear.question(kind)} answer={edit @draft.wear}/>
  <DetailField label={Topic.special.question(kind)} answer={edit @draft.special}/>
}

view DetailField(label: Str, edit answer: Draft<details.Detail>) {
  <Field label={label} value={edit @answer} autocomplete="off" data-never-store=""/>
}
