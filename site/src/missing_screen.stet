// What families are still looking for, so that rangers can keep an eye out on their rounds.
import locale
import extra/data_table { DataTable }
import ../../src/desk
import ./finds_screen { kind_column }
import ./shell { Shell }

view MissingScreen() at "/missing" in Shell {
  live all = await Server.desk.missing()
  live columns = [
    data_table.column("title", "Item", cell_class: "wrap"),
    kind_column(),
    data_table.column("places", "Where to look", cell_class: "wrap"),
    data_table.column("last_had", "Last had"),
    data_table.column("family", "Family"),
  ]
  live table = data_table.table(@all, item => item.id, @columns, default_sort: "-last_had")

  <title>"Still missing"</title>
  <hgroup>
    <h1>"Still missing"</h1>
    <p>"What families are looking for. Keep an eye out on your rounds."</p>
  </hgroup>
  <DataTable table={@table} label="Missing items" empty="Nobody is missing anything.">
    view cell(item, field) {
      if field == "last_had" {
        "{locale.date(item.last_had)}"
      } else {
        "{@table.cell_text(item, field)}"
      }
    }
  </DataTable>
}
