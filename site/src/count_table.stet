// The counts that people have reported for a bay.
import locale
import extra/data_table
import ../../src/counts { ListedCount }

pub view CountTable(counts: List<ListedCount>) {
  live columns = [
    data_table.column("report.day", "Day"),
    data_table.column("author", "Counted by"),
    data_table.column("report.leaves", "Leaves"),
    data_table.column("report.pests", "Pests"),
    data_table.column("report.predators", "Predators"),
    data_table.column("report.note", "Note", sortable: false, cell_class: "wrap"),
  ]

  live table = data_table.table(counts, count => count.id, @columns, default_sort: "-report.day")

  <data_table.Table table={@table} label="Counts" empty="Nobody has counted this bay yet.">
    view cell(count, field) {
      match field {
        "report.day" => "{locale.date(count.report.day)}"
        else => "{@table.cell_text(count, field)}"
      }
    }
  </data_table.Table>
  if not counts.is_empty() { <data_table.Footer table={@table}/> }
}
