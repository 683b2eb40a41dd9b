// Goes back through a bay's counts a week at a time, and pools them.
import time { Date }
import server/backend { User }
import ../share/limits { MinLeaves }
import ../share/pooling { pool, Week }
import ../share/reports { Sample }
import ./records { Count }
import ./state { State }
import ./totals {
  are_last_full, are_pooled, in_week, is_last_day, is_last_day_in, is_total, samples_of,
}

// A pest's latest counted weeks in a bay, and its last two full weeks, which may be further back.
// Both are oldest first. `last_fully_counted` leaves out the counts in thin weeks.
pub data Trail {
  weeks: List<Week> = [],
  full_weeks: List<Week> = [],
  last_counted: Date? = none,
  last_fully_counted: Date? = none,
}

pub spec fn Trail.is_of(self, saved: [Sample], max_weeks: Int, min_leaves: Int) -> Bool {
  are_pooled(@weeks, saved, max_weeks)
    and are_last_full(@full_weeks, saved, min_leaves)
    and is_last_day(@last_counted, saved)
    and is_last_day_in(@last_fully_counted, @full_weeks.last(), saved)
}

// Returns a trail for each of these pests. It goes back past any number of weeks that are thin, or
// that lack a pest, and fetches each week once for all of them.
pub fn trails(user: User, db: State, bay_id: Str, pest_ids: [Int], max_weeks: Int) -> List<Trail> {
  require max_weeks >= 1
  claim result.size == pest_ids.size
  claim every i in 0..pest_ids.size {
    result[i].is_of(
      db.saved_samples(bay_id, pest_ids[i]),
      max_weeks,
      db.saved_settings().min_leaves,
    )
  }

  (lists, min_leaves) = (db.lists(user), db.settings(user).min_leaves)
  var found = List.filled(pest_ids.size, Trail {}), end = Int.max_value()
  while not found.all(trail => trail.is_complete(max_weeks)) {
    monday = db.week_before(user, bay_id, end) else break
    end = monday.day_number()
    counts = db.counts_in(user, bay_id, monday)
    for i, pest_id in pest_ids {
      if found[i].is_complete(max_weeks) { continue }
      samples = samples_in(counts, pest_id, lists.pests[pest_id].predator_id)
      found[i].add_earlier(monday, samples, max_weeks, min_leaves)
    }
  }

  found
}

fn Trail.is_complete(self, max_weeks: Int) -> Bool {
  @weeks.size == max_weeks and @full_weeks.size == 2
}

// `samples` is all that the week has, and the week is earlier than any that has been added.
fn Trail.add_earlier(
  edit self,
  monday: Date,
  samples: [Sample],
  max_weeks: Int,
  min_leaves: MinLeaves,
) {
  week = pooled_week(samples, monday) else return
  last_day = samples.map(sample => sample.day).max()
  if @weeks.size < max_weeks {
    if @weeks.is_empty() { @last_counted = last_day }
    @weeks.insert(0, week)
  }

  if @full_weeks.size < 2 and week.is_full(min_leaves) {
    if @full_weeks.is_empty() { @last_fully_counted = last_day }
    @full_weeks.insert(0, week)
  }
}

pub fn samples_in(counts: [(Text, Count)], pest_id: Int, predator_id: Int) -> List<Sample> {
  claim identical(result, samples_of(counts, pest_id, predator_id))

  counts.filter_map(((_, count)) => count.report.sample(pest_id, predator_id))
}

pub fn pooled_week(samples: [Sample], monday: Date) -> Week? {
  claim is_total(result, in_week(samples, monday))
  claim result is none or result?.monday == monday

  found = pool(samples).first_where(week => week.monday == monday)
  proof totals.totals_samples(found, monday, samples)
  found
}
