// Every find, for rangers to search and sort.
import icons { Icon }
import locale
import extra/data_table { DataTable, FilterOption }
import ../../share/kinds { Kind }
import ../../src/finds { Stage }
import ./shell { Shell }

view FindsScreen() at "/finds" in Shell {
  live all = await Server.finds.list()
  live columns = [
    data_table.column("description", "Find", cell_class: "wrap"),
    kind_column(),
    data_table.column("campground", "Campground", filter: true),
    data_table.column("place", "Spot"),
    data_table.column("found_on", "Found"),
    data_table.column("stage", "Status", options: Stage.all.map(stage => FilterOption {
      value: stage.name,
      label: stage_look(stage).0,
    })),
  ]
  live table = data_table.table(@all, listed => listed.id, @columns, default_sort: "-found_on")

  <title>"Finds"</title>
  <header>
    <hgroup><h1>"Finds"</h1><p>"Everything that has been handed in."</p></hgroup>
    <a class="button primary" href="/finds/new"><Icon name={icons.plus}/>"Post a find"</a>
  </header>
  <DataTable table={@table} label="All finds" empty="Nothing has been posted yet.">
    view cell(listed, field) {
      match field {
        "description" => <a class="row-link" href="/finds/{listed.id}">{listed.description}</a>
        "found_on" => "{locale.date(listed.found_on)}"
        "stage" => <StageBadge stage={listed.stage}/>
        else => "{@table.cell_text(listed, field)}"
      }
    }
  </DataTable>
}

pub fn kind_column() -> data_table.Column {
  data_table.column("kind", "Kind", options: Kind.all.map(kind => FilterOption {
    value: kind.name,
    label: kind.label,
  }))
}

// Gives a badge's words and its tone.
table stage_look(stage: Stage) -> (Str, Literal) {
  :unclaimed => ("On the shelf", "")
  :claimed   => ("Needs a decision", "warning")
  :promised  => ("Awaiting pickup", "primary")
  :to_ship   => ("To ship", "primary")
  :returned  => ("Returned", "success")
  :retired   => ("Retired", "")
}

pub view StageBadge(stage: Stage) {
  (words, tone) = stage_look(stage)

  <span class="badge {tone}">{words}</span>
}
