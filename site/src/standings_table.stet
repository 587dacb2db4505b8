import extra/data_table
import ../../src/standings { Standing }

pub view StandingsTable(rows: List<Standing>) {
  live columns = [
    data_table.column("name", "Name", cell_class: "wrap"),
    data_table.column("rides", "Rides"),
    data_table.column("wins", "Wins"),
    data_table.column("getaways", "Got away"),
    data_table.column("unmaskings", "Named"),
  ]
  live table = data_table.table(rows, row => row.name, @columns, default_sort: "-wins")

  <data_table.Table table={@table} label="Standings" cards={false} class="standings"/>
  if @table.page_count > 1 { <data_table.Footer table={@table}/> }
  <small class="muted">
    "This covers your latest rides. “Got away” counts wins as the smuggler, and “Named” counts innocents' votes that named the smuggler."
  </small>
}
