// The counts that people have reported for a bay, to correct or remove.
import calls
import editing { Draft }
import locale
import extra/data_table
import widgets/dialog
import ../../src/counts { ListedCount }
import ./count_fields { CountFields }
import ./figures { short_date }

pub view CountTable(counts: List<ListedCount>) {
  var correcting_id: Text? = none

  live columns = [
    data_table.column("report.day", "Day"),
    data_table.column("author", "Counted by"),
    data_table.column("report.leaves", "Leaves"),
    data_table.column("report.pests", "Pests"),
    data_table.column("report.predators", "Predators"),
    data_table.column("report.note", "Note", sortable: false, cell_class: "wrap"),
    data_table.actions_column("Actions", width: 180),
  ]

  live table = data_table.table(counts, count => count.id, @columns, default_sort: "-report.day")

  <data_table.Table table={@table} label="Counts" empty="Nobody has counted this bay yet.">
    view cell(count, field) {
      match field {
        "report.day" => "{locale.date(count.report.day)}"
        "actions" => <CountActions count={count} on.correct={@correcting_id = count.id}/>
        else => "{@table.cell_text(count, field)}"
      }
    }
  </data_table.Table>
  if not counts.is_empty() { <data_table.Footer table={@table}/> }
  if counts.first_where(count => count.id == @correcting_id) is some(count) {
    <CorrectionDialog key={count.id} count={count} on.close={@correcting_id = none}/>
  }
}

view CountActions(count: ListedCount, on.correct) {
  live decision = calls.deciding_on(count.report)
  live name = "{count.author}'s count of {short_date(count.report.day)}"

  <div class="actions">
    if count.may_correct {
      <button class="ghost small" aria-label="Correct {@name}" on.click={on.correct()}>
        "Correct"
      </button>
    }
    if count.may_remove {
      <button
        class="ghost small"
        aria-label="Remove {@name}"
        on.click={
          detail = "That week will be pooled again without it, which may change the advice."
          if await dialog.confirm(
            "Remove {@name}?",
            detail,
            accept: "Remove count",
            is_destructive: true,
          ) {
            await Server.counts.remove(count.id, @decision.seen)
          }
        }
      >
        "Remove"
      </button>
    }
  </div>
}

view CorrectionDialog(count: ListedCount, on.close) {
  live round = Server.counts.round()
  var draft = Draft.of(count.report)

  <dialog.Dialog aria-label="Correct your count" on.close={on.close()}>
    <h2>"Correct your count"</h2>
    <form
      edits={edit @draft}
      key={count.id}
      on.submit={
        await Server.counts.correct(count.id, form)
        on.close()
      }
    >
      if @round is some(round) { <CountFields draft={edit @draft} round={round}/> }
      <footer>
        <button type="button" on.click={on.close()}>"Cancel"</button>
        <button class="primary">"Save correction"</button>
      </footer>
    </form>
  </dialog.Dialog>
}
