// The counts that people have reported for a bay, to correct or remove.
import calls
import fields
import locale
import extra/data_table
import extra/data_table { Column }
import widgets/dialog
import ../../share/lists { Lists }
import ../../share/reports { Report, tally }
import ../../src/counts { ListedCount }
import ./figures { short_date }

// A table only sorts by a row's fields, so the pest on show and its predator each have one.
data CountRow { count: ListedCount, pests: Int?, predators: Int? }

CountRow is fields.Fields

type Insect = pest(Int) | predator(Int)

fn Insect.tally_in(self, report: Report) -> Int? {
  match self {
    :pest(id) => tally(report.pests, id)
    :predator(id) => tally(report.predators, id)
  }
}

// A cell is only told its column's `field`, so it looks its insect up by that.
data InsectColumn { insect: Insect, column: Column }

// Each predator comes after its pests. A retired pest is left out unless it was counted.
fn insect_columns(counts: [ListedCount], lists: Lists, pest_id: Int) -> List<InsectColumn> {
  var columns = List<InsectColumn>()
  for predator_id, predator in lists.predators {
    shown = lists.prey_of(predator_id).filter(id => {
      lists.has_pest_in_use(id) or counts.any(count => tally(count.report.pests, id) is not none)
    })

    if shown.is_empty() { continue }
    for id in shown {
      columns.push(InsectColumn(:pest(id), lists.pests[id].name, id == pest_id))
    }

    columns.push(InsectColumn(:predator(predator_id), predator.name, shown.has(pest_id)))
  }

  columns
}

// An insect that isn't on show has no field in a row, so its column only needs a name of its own.
fn InsectColumn.new(insect: Insect, label: Str, is_on_show: Bool) -> InsectColumn {
  field: Text = match insect {
    :pest(id) => if is_on_show { "pests" } else { "pests {id}" }
    :predator(id) => if is_on_show { "predators" } else { "predators {id}" }
  }

  InsectColumn {
    insect,
    column: data_table.column(field, label, numeric: true, has_data: is_on_show),
  }
}

fn columns_around(insects: [InsectColumn]) -> List<Column> {
  var columns: List<Column> = [
    data_table.column("count.report.day", "Day"),
    data_table.column("count.author", "Counted by"),
    data_table.column("count.report.leaves", "Leaves"),
  ]

  for it in insects { columns.push(it.column) }
  columns.push(data_table.column("count.report.note", "Note", sortable: false, cell_class: "wrap"))
  columns.push(data_table.actions_column("Actions", width: 180))
  columns
}

// `pest_id` is the pest on show, and `place` is what the counts cover, such as "this bay".
pub view CountTable(
  counts: List<ListedCount>,
  lists: Lists,
  pest_id: Int,
  place: Str,
  on.correct: ListedCount,
) {
  live rows = counts.map(count => CountRow {
    count,
    pests: tally(count.report.pests, pest_id),
    predators: tally(count.report.predators, lists.pests[pest_id].predator_id),
  })

  live insects = insect_columns(counts, lists, pest_id)
  live insect_by_field = Map.of(@insects, it => (it.column.field, it.insect))
  live columns = columns_around(@insects)
  live table =
    data_table.table(@rows, row => row.count.id, @columns, default_sort: "-count.report.day")

  <data_table.Table table={@table} label="Counts" empty="Nobody has counted {place} yet.">
    view cell(row, field) {
      match (field, @insect_by_field.get(field)) {
        (_, some(insect)) => <TallyCell found={insect.tally_in(row.count.report)}/>
        ("count.report.day", _) => "{locale.date(row.count.report.day)}"
        ("actions", _) => <CountActions count={row.count} on.correct={on.correct(row.count)}/>
        else => "{@table.cell_text(row, field)}"
      }
    }
  </data_table.Table>
  if not counts.is_empty() { <data_table.Footer table={@table}/> }
}

view TallyCell(found: Int?) {
  match found {
    some(number) => "{locale.number(number)}"
    none => <span class="muted">"Not looked for"</span>
  }
}

view CountActions(count: ListedCount, on.correct) {
  live decision = calls.deciding_on(count.report)
  live name = "{count.author}'s count of {short_date(count.report.day)}"

  <div class="actions">
    if count.may_correct {
      <button class="ghost small" aria-label="Correct {@name}" on.click={on.correct()}>
        "Correct"
      </button>
    }
    if count.may_remove {
      <button
        class="ghost small"
        aria-label="Remove {@name}"
        on.click={
          detail = "That week will be pooled again without it, which may change the advice."
          if await dialog.confirm(
            "Remove {@name}?",
            detail,
            accept: "Remove count",
            is_destructive: true,
          ) {
            await Server.counts.remove(count.id, @decision.seen)
          }
        }
      >
        "Remove"
      </button>
    }
  </div>
}
