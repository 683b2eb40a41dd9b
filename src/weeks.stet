// Fetches a bay's counts in whole weeks, and pools them.
import time { Date }
import server/backend { User }
import ../share/limits { MinLeaves }
import ../share/pooling { pool, Week }
import ./records { Count }
import ./state { State }
import ./totals {
  are_last_full, are_pooled, ends_in_last_week, in_week, is_counted, is_last_day, is_last_day_in,
  is_total, leaves_in, totals_counts,
}

// A bay's latest counted weeks, oldest first, with the counts in them and the day of the last.
pub data Latest { max_weeks: Int, weeks: List<Week>, counts: List<(Text, Count)>, last_day: Date? }

pub spec fn Latest.is_of(self, saved: [(Text, Count)]) -> Bool {
  are_pooled(@weeks, saved, @max_weeks) and is_last_day(@last_day, saved)
}

pub fn latest(user: User, db: State, bay_id: Str, max_weeks: Int) -> Latest {
  require max_weeks >= 1
  spec saved = db.saved_counts(bay_id)
  claim result.max_weeks == max_weeks and result.is_of(saved)

  mondays = db.counted_weeks(user, bay_id, max_weeks)
  counts = counts_in(user, db, bay_id, mondays)
  prove every monday in mondays { is_counted(counts, monday) }
  last_day = counts.map(((_, count)) => count.report.day).max()
  proof ends_in_last_week(last_day, counts, saved, mondays, max_weeks)
  Latest { max_weeks, weeks: pooled(counts, proof_only(mondays)), counts, last_day }
}

// A bay's last two full weeks, oldest first, and the day of the last count in them.
pub data LastFull { weeks: List<Week>, last_day: Date? }

// This goes back past any number of thin weeks.
pub fn last_full(user: User, db: State, bay_id: Str, min_leaves: MinLeaves) -> LastFull {
  spec saved = db.saved_counts(bay_id)
  claim are_last_full(result.weeks, saved, min_leaves)
  claim is_last_day_in(result.last_day, result.weeks.last(), saved)

  var full = List<Week>(), last_day: Date? = none, end = Int.max_value()
  while full.size < 2 {
    invariant full.size <= 2 and if full is [earlier, later] { earlier.monday < later.monday }
    invariant every week in full {
      week.monday.day_number() >= end
        and week.leaves >= min_leaves
        and is_total(week, in_week(saved, week.monday))
    }

    invariant every monday: Date {
      leaves_in(saved, monday) < min_leaves
        or (any week in full { week.monday == monday })
        or monday.day_number() < end
    }

    invariant is_last_day_in(last_day, full.last(), saved)

    monday = db.week_before(user, bay_id, end) else break
    end = monday.day_number()
    counts = db.counts_in(user, bay_id, monday)
    if pooled_week(counts, monday) is some(week) and week.is_full(min_leaves) {
      if full.is_empty() {
        last_day = counts.map(((_, count)) => count.report.day).max()
      }

      full.insert(0, week)
    }
  }

  LastFull { weeks: full, last_day }
}

pub fn pooled_week(counts: [(Text, Count)], monday: Date) -> Week? {
  claim is_total(result, in_week(counts, monday))
  claim result is none or result?.monday == monday

  reports = counts.map(((_, count)) => count.report)
  found = pool(reports).first_where(week => week.monday == monday)
  proof totals_counts(found, monday, counts)
  found
}

// `mondays` is the weeks that the counts fall in, which only the proof needs.
fn pooled(counts: [(Text, Count)], mondays: ProofOnly<[Date]>) -> List<Week> {
  proved require mondays.strictly_sorted((a, b) => a < b)
  proved require every monday in mondays { is_counted(counts, monday) }
  proved require every (_, count) in counts { mondays.has(count.monday()) }
  claim identical(result.map(week => week.monday), mondays)
  claim every week in result { is_total(week, in_week(counts, week.monday)) }

  reports = counts.map(((_, count)) => count.report)
  weeks = pool(reports)
  spec found = weeks.map(week => week.monday)
  prove every monday in found { mondays.has(monday) }
  proof same_members_sorted(found, mondays, (a, b) => a < b)
  prove every week in weeks { is_total(week, in_week(counts, week.monday)) } by {
    totals_counts(week, week.monday, counts)
  }

  weeks
}

// All of a bay's counts in these weeks, each of them once.
fn counts_in(user: User, db: State, bay_id: Str, mondays: [Date]) -> List<(Text, Count)> {
  proved require mondays.strictly_sorted((a, b) => a < b)
  spec saved = db.saved_counts(bay_id)
  claim every monday in mondays { identical(in_week(result, monday), in_week(saved, monday)) }
  claim every row in result { saved.has(row) and mondays.has(row.1.monday()) }
  claim every row in saved {
    if mondays.has(row.1.monday()) { result.has(row) }
  }

  var found = List<(Text, Count)>()
  for done, monday in mondays {
    invariant every i in 0..done {
      identical(in_week(found, mondays[i]), in_week(saved, mondays[i]))
    }

    invariant every row in found { saved.has(row) and mondays[..done].has(row.1.monday()) }

    week = db.counts_in(user, bay_id, monday)
    prove every row in found { row.1.monday() < monday }
    found.append(week)
  }

  found
}
