// What it means for a week to be pooled from saved counts. Only claims and proofs use this.
import time { Date }
import ../share/pooling { adds_up, part_in, Week }
import ../share/reports { Report }
import ./records { Count }

pub spec fn in_week(counts: [(Text, Count)], monday: Date) -> [(Text, Count)] {
  counts.filter(((_, count)) => count.report.day.monday() == monday)
}

// Whether a week has just the leaves and insects of these counts.
pub spec fn is_total(week: Week?, counts: [(Text, Count)]) -> Bool {
  (week?.leaves else 0) == counts.sum(((_, count)) => count.report.leaves)
    and (week?.pests else 0) == counts.sum(((_, count)) => count.report.pests)
    and (week?.predators else 0) == counts.sum(((_, count)) => count.report.predators)
}

// Carries what `pool` claims about some reports over to the counts that they came from.
pub proof fn totals_counts(week: Week?, monday: Date, counts: [(Text, Count)]) {
  require adds_up(week, monday, counts.map(((_, count)) => count.report))
  claim is_total(week, in_week(counts, monday))

  // There's one sum for each of a week's figures.
  sums_week(counts, monday, report => report.leaves)
  sums_week(counts, monday, report => report.pests)
  sums_week(counts, monday, report => report.predators)
}

proof fn sums_week(counts: [(Text, Count)], monday: Date, amount: fn(Report) -> Int) {
  spec reports = counts.map(((_, count)) => count.report)
  claim reports.sum(report => part_in(monday, report, amount(report)))
    == in_week(counts, monday).sum(((_, count)) => amount(count.report))

  if counts.size > 0 { sums_week(counts[..counts.size - 1], monday, amount) }
}
