// What it means for weeks to be pooled from saved counts. Only claims and proofs use this.
import time { Date }
import ../share/limits { Ratio }
import ../share/pooling { adds_up, part_in, Week }
import ../share/reports { Report }
import ./records { Count }

pub spec fn in_week(counts: [(Text, Count)], monday: Date) -> [(Text, Count)] {
  counts.filter(((_, count)) => count.monday() == monday)
}

pub spec fn is_counted(counts: [(Text, Count)], monday: Date) -> Bool {
  any (_, count) in counts { count.monday() == monday }
}

// Whether these are the Mondays of the latest weeks that have counts, oldest first. A week is left
// out only if there are `max_weeks` later ones.
pub spec fn are_latest_weeks(mondays: [Date], counts: [(Text, Count)], max_weeks: Int) -> Bool {
  mondays.size <= max_weeks
    and mondays.strictly_sorted((a, b) => a < b)
    and (every monday in mondays { is_counted(counts, monday) })
    and every (_, count) in counts {
      mondays.has(count.monday())
        or (mondays.size == max_weeks and every monday in mondays { count.monday() < monday })
    }
}

// Whether this is the day of the latest count, or none if there are no counts.
pub spec fn is_last_day(last: Date?, counts: [(Text, Count)]) -> Bool {
  day = last else return counts.is_empty()
  (any (_, count) in counts { count.report.day == day })
    and every (_, count) in counts { count.report.day <= day }
}

// The same for the counts of one week, if there is one.
pub spec fn is_last_day_in(last: Date?, week: Week?, counts: [(Text, Count)]) -> Bool {
  monday = week?.monday else return last is none
  is_last_day(last, in_week(counts, monday))
}

// Whether a week has just the leaves and insects of these counts.
pub spec fn is_total(week: Week?, counts: [(Text, Count)]) -> Bool {
  (week?.leaves else 0) == counts.sum(((_, count)) => count.report.leaves)
    and (week?.pests else 0) == counts.sum(((_, count)) => count.report.pests)
    and (week?.predators else 0) == counts.sum(((_, count)) => count.report.predators)
}

// Whether these are the latest weeks that have counts, each with all of its counts and no others.
pub spec fn are_pooled(weeks: [Week], counts: [(Text, Count)], max_weeks: Int) -> Bool {
  are_latest_weeks(weeks.map(week => week.monday), counts, max_weeks)
    and every week in weeks { is_total(week, in_week(counts, week.monday)) }
}

pub spec fn leaves_in(counts: [(Text, Count)], monday: Date) -> Int {
  in_week(counts, monday).sum(((_, count)) => count.report.leaves)
}

// Whether these are the last two full weeks, or as many as there are, oldest first.
pub spec fn are_last_full(weeks: [Week], counts: [(Text, Count)], min_leaves: Int) -> Bool {
  weeks.size <= 2
    and (if weeks is [earlier, later] { earlier.monday < later.monday })
    and (every week in weeks {
      week.leaves >= min_leaves and is_total(week, in_week(counts, week.monday))
    })
    and every monday: Date {
      leaves_in(counts, monday) < min_leaves
        or (any week in weeks { week.monday == monday })
        or (weeks is [earlier, _] and monday < earlier.monday)
    }
}

// Whether the latest week that has counts, however few, has too many pests per predator.
pub spec fn ends_over_ratio(counts: [(Text, Count)], ratio: Ratio) -> Bool {
  any (_, count) in counts {
    week = in_week(counts, count.monday())
    (every (_, other) in counts { other.monday() <= count.monday() })
      and week.sum(((_, it)) => it.report.pests) * 10
        > week.sum(((_, it)) => it.report.predators) * ratio.units
  }
}

pub spec fn has_unchecked_pests(counts: [(Text, Count)]) -> Bool {
  any (_, count) in counts { is_unchecked(count, counts) }
}

// Whether this count found a pest in the last counted week, when nobody found a predator.
spec fn is_unchecked(count: Count, counts: [(Text, Count)]) -> Bool {
  count.report.pests > 0 and every (_, other) in counts {
    other.monday() < count.monday()
      or (other.monday() == count.monday() and other.report.predators == 0)
  }
}

// ## Lemmas

// Carries what `pool` claims about some reports over to the counts that they came from.
pub proof fn totals_counts(week: Week?, monday: Date, counts: [(Text, Count)]) {
  require adds_up(week, monday, counts.map(((_, count)) => count.report))
  claim is_total(week, in_week(counts, monday))

  // There's one sum for each of a week's figures.
  sums_week(counts, monday, report => report.leaves)
  sums_week(counts, monday, report => report.pests)
  sums_week(counts, monday, report => report.predators)
}

proof fn sums_week(counts: [(Text, Count)], monday: Date, amount: fn(Report) -> Int) {
  spec reports = counts.map(((_, count)) => count.report)
  claim reports.sum(report => part_in(monday, report, amount(report)))
    == in_week(counts, monday).sum(((_, count)) => amount(count.report))

  if counts.size > 0 { sums_week(counts[..counts.size - 1], monday, amount) }
}

// The latest count of all is among those of the latest weeks.
pub proof fn ends_in_last_week(
  last: Date?,
  counts: [(Text, Count)],
  saved: [(Text, Count)],
  mondays: [Date],
  max_weeks: Int,
) {
  require max_weeks >= 1, are_latest_weeks(mondays, saved, max_weeks), is_last_day(last, counts)
  require every row in counts { saved.has(row) }
  require every row in saved {
    if mondays.has(row.1.monday()) { counts.has(row) }
  }

  claim is_last_day(last, saved)

  if mondays.size > 0 {
    prove is_counted(saved, mondays[0])
    prove every (_, count) in saved {
      if count.monday() < mondays[0] { count.report.day < mondays[0] }
    }
  }
}

// Pests that nothing was eating show up as such in the last pooled week.
pub proof fn shows_unchecked_pests(latest: [Week], counts: [(Text, Count)], max_weeks: Int) {
  require max_weeks >= 1, are_pooled(latest, counts, max_weeks)
  claim if has_unchecked_pests(counts) {
    latest.last() is some(week) and week.pests > 0 and week.predators == 0
  }

  if counts.first_where(((_, count)) => is_unchecked(count, counts)) is some((id, count)) {
    mondays = latest.map(week => week.monday)
    prove latest.size > 0
    week = latest[latest.size - 1]
    prove is_counted(counts, mondays[latest.size - 1])
    prove week.monday <= count.monday()
    prove week.monday == count.monday()
    prove in_week(counts, week.monday).has((id, count))
    prove every (_, other) in in_week(counts, week.monday) { other.report.predators == 0 }
    prove week.predators == 0
  }
}

// Leaving out one count adds no leaves to its own week, and changes no other week.
proof fn leaves_out(counts: [(Text, Count)], id: Text, monday: Date) {
  spec others = counts.filter(row => row.0 != id)
  claim leaves_in(others, monday) <= leaves_in(counts, monday)
  claim (any row in counts { row.0 == id and row.1.monday() == monday })
    or identical(in_week(others, monday), in_week(counts, monday))

  if counts.size > 0 { leaves_out(counts[..counts.size - 1], id, monday) }
}

// The last two full weeks are the same with or without a count that's in a thin week.
pub proof fn ignores_thin_count(
  without: [Week],
  with_it: [Week],
  counts: [(Text, Count)],
  id: Text,
  min_leaves: Int,
) {
  spec others = counts.filter(row => row.0 != id)

  require are_last_full(without, others, min_leaves), are_last_full(with_it, counts, min_leaves)
  require every row in counts {
    row.0 != id or leaves_in(counts, row.1.monday()) < min_leaves
  }

  claim identical(without, with_it)

  prove every monday: Date {
    identical(in_week(others, monday), in_week(counts, monday))
      or leaves_in(others, monday) <= leaves_in(counts, monday) < min_leaves
  } by {
    leaves_out(counts, id, monday)
  }

  prove every week in without {
    leaves_in(counts, week.monday) >= min_leaves and is_total(week, in_week(counts, week.monday))
  }

  prove every week in with_it { leaves_in(others, week.monday) >= min_leaves }
  prove without.size == with_it.size
  prove every i in 0..without.size { without[i].monday == with_it[i].monday }
}

// A bay that has a full week has a latest week.
pub proof fn has_latest(
  full: [Week],
  latest: [Week],
  counts: [(Text, Count)],
  min_leaves: Int,
  max_weeks: Int,
) {
  require max_weeks >= 1,
    are_last_full(full, counts, min_leaves),
    are_pooled(latest, counts, max_weeks)
  claim full.is_empty() or not latest.is_empty()

  if full.size > 0 {
    prove in_week(counts, full[0].monday).size > 0
    prove counts.size > 0
    prove is_counted(counts, counts[0].1.monday())
  }
}
