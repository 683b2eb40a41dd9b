// The figures behind a pest's chart.
import fields
import locale
import extra/data_table
import ../../share/advice
import ../../share/limits { MinLeaves, Ratio }
import ../../share/pooling { Week }
import ../../src/pest_progress { PestProgress }
import ./figures { leaves_text, per_leaf, pests_per_predator }

data WeekRow { week: Week, pests_per_leaf: F64, predators_per_leaf: F64 }

WeekRow is fields.Fields

pub view WeekTable(pest: PestProgress, weeks: List<Week>) {
  live rows = weeks.map(week => WeekRow {
    week,
    pests_per_leaf: week.pests_per_leaf(),
    predators_per_leaf: week.predators_per_leaf(),
  })

  live columns = [
    data_table.column("week.monday", "Week of"),
    data_table.column("week.leaves", "Leaves"),
    data_table.column("week.pests", pest.name),
    data_table.column("week.predators", pest.predator),
    data_table.column("pests_per_leaf", "{pest.name} per leaf"),
    data_table.column("predators_per_leaf", "{pest.predator} per leaf"),
    data_table.column("ratio", "{pest.name} per predator", numeric: true, has_data: false),
  ]

  live table =
    data_table.table(@rows, row => "{row.week.monday}", @columns, default_sort: "-week.monday")

  <data_table.Table
    table={@table}
    label="Pooled weeks"
    empty={
      if pest.crop_began is none {
        "No week has been counted yet."
      } else {
        "No week of this crop has been counted yet."
      }
    }
  >
    view cell(row, field) {
      match field {
        "week.monday" => <WeekCell week={row.week} min_leaves={pest.limits.min_leaves}/>
        "pests_per_leaf" => "{per_leaf(row.pests_per_leaf)}"
        "predators_per_leaf" => "{per_leaf(row.predators_per_leaf)}"
        "ratio" => <RatioCell week={row.week} limit={pest.limits.pests_per_predator}/>
        else => "{@table.cell_text(row, field)}"
      }
    }
  </data_table.Table>
  if not weeks.is_empty() { <data_table.Footer table={@table}/> }
}

view WeekCell(week: Week, min_leaves: MinLeaves) {
  <span>{locale.date(week.monday)}</span>
  if not week.is_full(min_leaves) {
    " "
    <span class="badge" data-tip={leaves_text(week, min_leaves)}>"Thin"</span>
  }
}

view RatioCell(week: Week, limit: Ratio) {
  if advice.exceeds(week, limit) {
    <span class="badge danger" data-tip="Too few predators">{pests_per_predator(week, limit)}</span>
  } else {
    {pests_per_predator(week, limit)}
  }
}
