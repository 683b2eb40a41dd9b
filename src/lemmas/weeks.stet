// What holds partway through the walk in `trails`, and why that gives `Trail.is_of` at its end.
part of weeks

// The same as `is_of`, while the walk has only reached the day whose number is `end`.
spec fn Trail.reaches(self, end: Int, saved: [Sample], max_weeks: Int, min_leaves: Int) -> Bool {
  has_latest_weeks(@weeks, end, saved, max_weeks)
    and has_last_full(@full_weeks, end, saved, min_leaves)
    and is_last_day_in(@last_counted, @weeks.last(), saved)
    and is_last_day_in(@last_fully_counted, @full_weeks.last(), saved)
}

spec fn has_latest_weeks(weeks: [Week], end: Int, saved: [Sample], max_weeks: Int) -> Bool {
  weeks.size <= max_weeks
    and weeks.strictly_sorted((a, b) => a.monday < b.monday)
    and (every week in weeks {
      week.monday.day_number() >= end
        and is_counted(saved, week.monday)
        and is_total(week, in_week(saved, week.monday))
    })
    and every sample in saved {
      sample.monday().day_number() < end
        or (any week in weeks { week.monday == sample.monday() })
        or (weeks.size == max_weeks and every week in weeks { sample.monday() < week.monday })
    }
}

spec fn has_last_full(full: [Week], end: Int, saved: [Sample], min_leaves: Int) -> Bool {
  full.size <= 2
    and (if full is [earlier, later] { earlier.monday < later.monday })
    and (every week in full {
      week.monday.day_number() >= end
        and week.leaves >= min_leaves
        and is_total(week, in_week(saved, week.monday))
    })
    and every monday: Date {
      leaves_in(saved, monday) < min_leaves
        or monday.day_number() < end
        or (any week in full { week.monday == monday })
        or (full is [earlier, _] and monday < earlier.monday)
    }
}

spec fn has_none_before(db: State, bay_id: Str, crop: Crop, end: Int) -> Bool {
  every (_, count) in db.saved_counts(bay_id) {
    crop_of(count.monday(), db.saved_bay(bay_id)?.crop_began) != crop
      or count.monday().day_number() >= end
  }
}

spec fn is_accounted_for(week: Date, next: Date?, end: Int) -> Bool {
  week.day_number() >= end or (next is some(monday) and week <= monday)
}

// Weeks that have no counts have no samples. With no `monday`, that's all those before `end`.
proof fn skips_none(db: State, bay_id: Str, pest_id: Int, crop: Crop, monday: Date?, end: Int) {
  require 0 <= pest_id < db.saved_lists().pests.size
  require every (_, count) in db.saved_counts(bay_id) {
    crop_of(count.monday(), db.saved_bay(bay_id)?.crop_began) != crop
      or is_accounted_for(count.monday(), monday, end)
  }

  claim every sample in db.saved_crop_samples(bay_id, pest_id, crop) {
    is_accounted_for(sample.monday(), monday, end)
  }

  began = db.saved_bay(bay_id)?.crop_began
  prove every sample in db.saved_samples(bay_id, pest_id) {
    crop_of(sample.day, began) != crop or is_accounted_for(sample.monday(), monday, end)
  } by {
    totals.goes_by_week(sample.day, began)
  }
}

proof fn is_finished(
  trail: Trail,
  end: Int,
  db: State,
  bay_id: Str,
  pest_id: Int,
  crop: Crop,
  max_weeks: Int,
) {
  require max_weeks >= 1, 0 <= pest_id < db.saved_lists().pests.size

  spec (saved, min_leaves) =
    (db.saved_crop_samples(bay_id, pest_id, crop), db.saved_settings().min_leaves)

  require trail.reaches(end, saved, max_weeks, min_leaves)
  require trail.is_complete(max_weeks) or has_none_before(db, bay_id, crop, end)

  claim trail.is_of(saved, max_weeks, min_leaves)

  if not trail.is_complete(max_weeks) { skips_none(db, bay_id, pest_id, crop, none, end) }
  prove are_pooled(trail.weeks, saved, max_weeks)
  prove are_last_full(trail.full_weeks, saved, min_leaves)
  totals.ends_in_last_week(trail.last_counted, trail.weeks, saved, max_weeks)
}
