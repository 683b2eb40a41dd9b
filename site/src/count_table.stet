// The counts that people have reported for a bay, to correct or remove.
import calls
import fields
import locale
import extra/data_table
import extra/data_table { Column }
import widgets/dialog
import ../../share/lists { Lists }
import ../../share/reports { tally }
import ../../src/counts { ListedCount }
import ./figures { short_date }

// A table only sorts by a row's fields, so the pest on show and its predator each have one.
data CountRow { count: ListedCount, pests: Int?, predators: Int? }

CountRow is fields.Fields

// Each predator comes after its pests. A retired pest is left out unless it was counted.
fn columns_for(counts: [ListedCount], lists: Lists, pest_id: Int) -> List<Column> {
  var columns: List<Column> = [
    data_table.column("count.report.day", "Day"),
    data_table.column("count.author", "Counted by"),
    data_table.column("count.report.leaves", "Leaves"),
  ]

  for predator_id, predator in lists.predators {
    shown = lists.prey_of(predator_id).filter(id => {
      lists.has_pest_in_use(id) or counts.any(count => tally(count.report.pests, id) is not none)
    })

    if shown.is_empty() { continue }
    for id in shown {
      columns.push(tally_column("pests", id, lists.pests[id].name, id == pest_id))
    }

    columns.push(tally_column("predators", predator_id, predator.name, shown.has(pest_id)))
  }

  columns.push(data_table.column("count.report.note", "Note", sortable: false, cell_class: "wrap"))
  columns.push(data_table.actions_column("Actions", width: 180))
  columns
}

fn tally_column(kind: Str, id: Int, name: Str, is_on_show: Bool) -> Column {
  if is_on_show { return data_table.column(kind, name, numeric: true) }
  data_table.column("{kind} {id}", name, numeric: true, has_data: false)
}

// `pest_id` is the pest on show, and `place` is what the counts cover, such as "this bay".
pub view CountTable(
  counts: List<ListedCount>,
  lists: Lists,
  pest_id: Int,
  place: Str,
  on.correct: ListedCount,
) {
  live rows = counts.map(count => CountRow {
    count,
    pests: tally(count.report.pests, pest_id),
    predators: tally(count.report.predators, lists.pests[pest_id].predator_id),
  })

  live columns = columns_for(counts, lists, pest_id)
  live table =
    data_table.table(@rows, row => row.count.id, @columns, default_sort: "-count.report.day")

  <data_table.Table table={@table} label="Counts" empty="Nobody has counted {place} yet.">
    view cell(row, field) {
      (kind, id) = field.cut(' ')
      report = row.count.report
      match (kind, id?.to_int()) {
        ("count.report.day", _) => "{locale.date(report.day)}"
        ("pests", none) => <TallyCell found={row.pests}/>
        ("pests", some(other)) => <TallyCell found={tally(report.pests, other)}/>
        ("predators", none) => <TallyCell found={row.predators}/>
        ("predators", some(other)) => <TallyCell found={tally(report.predators, other)}/>
        ("actions", _) => <CountActions count={row.count} on.correct={on.correct(row.count)}/>
        else => "{@table.cell_text(row, field)}"
      }
    }
  </data_table.Table>
  if not counts.is_empty() { <data_table.Footer table={@table}/> }
}

view TallyCell(found: Int?) {
  match found {
    some(number) => "{locale.number(number)}"
    none => <span class="muted">"Not looked for"</span>
  }
}

view CountActions(count: ListedCount, on.correct) {
  live decision = calls.deciding_on(count.report)
  live name = "{count.author}'s count of {short_date(count.report.day)}"

  <div class="actions">
    if count.may_correct {
      <button class="ghost small" aria-label="Correct {@name}" on.click={on.correct()}>
        "Correct"
      </button>
    }
    if count.may_remove {
      <button
        class="ghost small"
        aria-label="Remove {@name}"
        on.click={
          detail = "That week will be pooled again without it, which may change the advice."
          if await dialog.confirm(
            "Remove {@name}?",
            detail,
            accept: "Remove count",
            is_destructive: true,
          ) {
            await Server.counts.remove(count.id, @decision.seen)
          }
        }
      >
        "Remove"
      </button>
    }
  </div>
}
