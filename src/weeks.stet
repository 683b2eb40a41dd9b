// Goes back through a bay's counts a week at a time, and pools them.
part lemmas/weeks

import time { Date }
import server/backend { User }
import ../share/planting { Crop, crop_of }
import ../share/limits { MinLeaves }
import ../share/pooling { pool, Week }
import ../share/reports { Sample }
import ./records { Count }
import ./state { State }
import ./totals {
  are_last_full, are_pooled, in_week, is_counted, is_last_day, is_last_day_in, is_total, leaves_in,
  samples_of,
}

// A pest's latest counted weeks in a crop, and its last two full weeks, which may be further back.
// Both are oldest first. `last_fully_counted` leaves out the counts in thin weeks.
pub data Trail {
  weeks: List<Week> = [],
  full_weeks: List<Week> = [],
  last_counted: Date? = none,
  last_fully_counted: Date? = none,
}

pub spec fn Trail.is_of(self, saved: [Sample], max_weeks: Int, min_leaves: Int) -> Bool {
  are_pooled(@weeks, saved, max_weeks)
    and are_last_full(@full_weeks, saved, min_leaves)
    and is_last_day(@last_counted, saved)
    and is_last_day_in(@last_fully_counted, @full_weeks.last(), saved)
}

// Returns a trail for each of these pests. It goes back past any number of weeks that are thin, or
// that lack a pest, as far as the crop goes, and fetches each week once for all of them.
pub fn trails(
  user: User,
  db: State,
  bay_id: Str,
  crop: Crop,
  pest_ids: [Int],
  max_weeks: Int,
) -> List<Trail> {
  require max_weeks >= 1
  proved require every id in pest_ids { 0 <= id < db.saved_lists().pests.size }
  claim result.size == pest_ids.size
  claim every i in 0..pest_ids.size {
    result[i].is_of(
      db.saved_crop_samples(bay_id, pest_ids[i], crop),
      max_weeks,
      db.saved_settings().min_leaves,
    )
  }

  (lists, min_leaves) = (db.lists(user), db.settings(user).min_leaves)
  began = db.crop_began(user, bay_id)
  var found = List.filled(pest_ids.size, Trail {})
  var end = if crop is :earlier and began is some(first) {
    first.day_number()
  } else {
    Int.max_value()
  }

  while not found.all(trail => trail.is_complete(max_weeks)) {
    invariant found.size == pest_ids.size
    invariant crop is :current
      or began is none
      or (began is some(first) and end <= first.day_number())
    invariant every i in 0..found.size {
      found[i].reaches(end, db.saved_crop_samples(bay_id, pest_ids[i], crop), max_weeks, min_leaves)
    }

    monday = db.week_before(user, bay_id, end) else break
    if crop_of(monday, began) != crop { break }
    counts = db.counts_in(user, bay_id, monday)
    for i, pest_id in pest_ids {
      invariant found.size == pest_ids.size
      invariant every j in 0..found.size {
        found[j].reaches(
          if j < i { monday.day_number() } else { end },
          db.saved_crop_samples(bay_id, pest_ids[j], crop),
          max_weeks,
          min_leaves,
        )
      }

      predator_id = lists.pests[pest_id].predator_id
      samples = samples_in(counts, pest_id, predator_id)
      spec saved = db.saved_crop_samples(bay_id, pest_id, crop)
      proof totals.samples_by_week(db.saved_counts(bay_id), monday, pest_id, predator_id)
      proof totals.splits_no_week(db.saved_samples(bay_id, pest_id), monday, crop, began)
      proof skips_none(db, bay_id, pest_id, crop, monday, end)
      found[i].add_earlier(
        monday,
        samples,
        max_weeks,
        min_leaves,
        proof_only(end),
        proof_only(saved),
      )
    }

    end = monday.day_number()
  }

  prove found.all(trail => trail.is_complete(max_weeks)) or has_none_before(db, bay_id, crop, end)
  prove every i in 0..found.size {
    found[i].is_of(db.saved_crop_samples(bay_id, pest_ids[i], crop), max_weeks, min_leaves)
  } by {
    is_finished(found[i], end, db, bay_id, pest_ids[i], crop, max_weeks)
  }

  found
}

fn Trail.is_complete(self, max_weeks: Int) -> Bool {
  @weeks.size == max_weeks and @full_weeks.size == 2
}

// `samples` is all that the week has, and the week is the next back from `end`. Only the proof
// needs that and `saved`.
fn Trail.add_earlier(
  edit self,
  monday: Date,
  samples: [Sample],
  max_weeks: Int,
  min_leaves: MinLeaves,
  end: ProofOnly<Int>,
  saved: ProofOnly<[Sample]>,
) {
  proved require max_weeks >= 1 and @reaches(end, saved, max_weeks, min_leaves)
  proved require monday.day_number() < end and identical(samples, in_week(saved, monday))
  proved require every sample in saved { is_accounted_for(sample.monday(), monday, end) }

  claim @reaches(monday.day_number(), saved, max_weeks, min_leaves)

  if @is_complete(max_weeks) { return }
  week = pooled_week(samples, monday) else return
  last_day = samples.map(sample => sample.day).max()
  prove is_counted(saved, monday) and is_total(week, in_week(saved, monday))
  prove is_last_day_in(last_day, week, saved)
  if @weeks.size < max_weeks {
    if @weeks.is_empty() { @last_counted = last_day }
    @weeks.insert(0, week)
  }

  prove has_latest_weeks(@weeks, monday.day_number(), saved, max_weeks)
  prove is_last_day_in(@last_counted, @weeks.last(), saved)
  if @full_weeks.size < 2 and week.is_full(min_leaves) {
    if @full_weeks.is_empty() { @last_fully_counted = last_day }
    @full_weeks.insert(0, week)
  }

  prove has_last_full(@full_weeks, monday.day_number(), saved, min_leaves)
}

pub fn samples_in(counts: [(Text, Count)], pest_id: Int, predator_id: Int) -> List<Sample> {
  claim identical(result, samples_of(counts, pest_id, predator_id))

  counts.filter_map(((_, count)) => count.report.sample(pest_id, predator_id))
}

pub fn pooled_week(samples: [Sample], monday: Date) -> Week? {
  claim is_total(result, in_week(samples, monday))
  claim result is none or result?.monday == monday

  found = pool(samples).first_where(week => week.monday == monday)
  proof totals.totals_samples(found, monday, samples)
  found
}
