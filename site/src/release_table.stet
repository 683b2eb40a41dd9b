// A list of releases, from which the grower can remove one that was recorded by mistake.
import locale
import extra/data_table
import extra/data_table { Column }
import widgets/dialog
import ../../src/releases { ListedRelease }
import ./figures { short_date }

fn columns_for(has_many_bays: Bool, is_grower: Bool) -> List<Column> {
  var columns: List<Column> = [data_table.column("day", "Day")]
  if has_many_bays { columns.push(data_table.column("bay", "Bay", filter: true)) }
  columns.push(data_table.column("predator", "Predator", filter: has_many_bays, cell_class: "wrap"))
  columns.push(data_table.column("predators", "How many"))
  columns.push(data_table.column("author", "Recorded by"))
  columns.push(data_table.column("note", "Note", sortable: false, cell_class: "wrap"))
  if is_grower {
    columns.push(data_table.actions_column("Actions", width: 100))
  }

  columns
}

pub view ReleaseTable(releases: List<ListedRelease>, is_grower: Bool, has_many_bays: Bool = false) {
  live columns = columns_for(has_many_bays, is_grower)
  live table = data_table.table(releases, release => release.id, @columns, default_sort: "-day")

  if has_many_bays and not releases.is_empty() { <data_table.Toolbar table={@table}/> }
  <data_table.Table table={@table} label="Releases" empty="No release has been recorded yet.">
    view cell(release, field) {
      match field {
        "day" => "{locale.date(release.day)}"
        "bay" => <a href="/bays/{release.bay_id}">{release.bay}</a>
        "predators" => "{locale.number(release.predators)}"
        "actions" => <RemoveButton release={release}/>
        else => "{@table.cell_text(release, field)}"
      }
    }
  </data_table.Table>
  if not releases.is_empty() { <data_table.Footer table={@table}/> }
}

view RemoveButton(release: ListedRelease) {
  live name = "the release of {release.predator} on {short_date(release.day)} in {release.bay}"

  <div class="actions">
    <button
      class="ghost small"
      aria-label="Remove {@name}"
      on.click={
        detail =
          "Its waiting period goes with it, so that predator may be recommended again at once."
        if await dialog.confirm(
          "Remove {@name}?",
          detail,
          accept: "Remove release",
          is_destructive: true,
        ) {
          await Server.releases.remove(release.id)
        }
      }
    >
      "Remove"
    </button>
  </div>
}
