// What's claimed of each pest that's shown. None of this runs.
part of pest_progress

// ## The terms of the claims in pest_progress.stet and progress.stet

pub spec fn PestProgress.follows_records(
  self,
  db: State,
  bay_id: Str,
  max_weeks: Int,
  today: Date,
) -> Bool {
  bay = db.saved_bay(bay_id) else return false
  pest = db.saved_lists().pests.get(@id) else return false
  predator = db.saved_lists().predators.get(pest.predator_id) else return false
  min_leaves = db.saved_settings().min_leaves
  advised = @advised(today)
  (@name, @predator_id, @predator) == (pest.name, pest.predator_id, predator.name)
    and @limits
      == Limits { pests_per_predator: pest.ratio, waiting_days: predator.waiting_days, min_leaves }
    and @crop_began == bay.crop_began
    and @trail.is_of(db.saved_crop_samples(bay_id, @id, :current), max_weeks, min_leaves)
    and are_release_days(@release_days, db.saved_releases(bay_id), pest.predator_id)
    and @advice
      == if bay.is_retired or pest.is_retired {
        Advice { ..advised, status: :retired }
      } else {
        advised
      }
}

spec fn PestProgress.advised(self, today: Date) -> Advice {
  advise(@trail.full_weeks, @trail.weeks.last(), @release_days, @limits, today)
}

spec fn are_release_days(days: [Date], saved: [(Text, Release)], predator_id: Int) -> Bool {
  own = saved.filter(((_, release)) => release.predator_id == predator_id)
  is_permutation(days, own.map(((_, release)) => release.day))
    and every i in 1..days.size { days[i - 1] <= days[i] }
}

// The harms, in terms of the saved rows alone: a second release before the first has had its time,
// a wait that's denied or made up, and an all-clear where the pest was last seen with nothing to
// eat it, or with too little, or where too few leaves have been examined for it lately. Nor does an
// earlier crop earn the all-clear or a release: each takes counts that are dated in this one.
pub spec fn PestProgress.avoids_harms(self, db: State, bay_id: Str, today: Date) -> Bool {
  pest = db.saved_lists().pests.get(@id) else return false
  samples = db.saved_samples(bay_id, @id)
  began = db.saved_bay(bay_id)?.crop_began
  not (@advice.status is :needs_release
      and (is_too_soon(db, bay_id, pest.predator_id, today) or not has_two_weeks(samples, began)))
    and (@advice.days_to_wait > 0) == is_too_soon(db, bay_id, pest.predator_id, today)
    and if @advice.status.is_winning() {
      is_known(samples, began, db.saved_settings().min_leaves, today)
        and not has_unchecked_pests(samples)
        and not ends_over_ratio(samples, pest.ratio)
    }
}

// Whether any release of this predator in the bay is less than its waiting period old.
pub spec fn is_too_soon(db: State, bay_id: Str, predator_id: Int, today: Date) -> Bool {
  predator = db.saved_lists().predators.get(predator_id) else return true
  any (_, release) in db.saved_releases(bay_id) {
    release.predator_id == predator_id
      and time.days_between(release.day, today) < predator.waiting_days
  }
}

spec fn is_known(samples: [Sample], began: Monday?, min_leaves: Int, today: Date) -> Bool {
  any monday: Date {
    time.days_between(monday, today.monday()) <= 7
      and not (began is some(first) and monday < first)
      and leaves_in(samples, monday) >= min_leaves
  }
}

spec fn has_two_weeks(samples: [Sample], began: Monday?) -> Bool {
  any earlier in samples {
    not (began is some(first) and earlier.day < first)
      and any later in samples { earlier.monday() < later.monday() }
  }
}

// ## What a change to one count can't do
// Each of these says what it shows in its `require` and `claim` lines. The rest is its proof.

// A new count that leaves a pest's week thin never brings about or withdraws its recommendation.
// `was` and `is_now` are the pest as one screen shows it in a bay, before and after what
// `counts.add` claims to do.
pub proof fn thin_count_decides_nothing(
  before: State,
  after: State,
  id: Text,
  count: Count,
  bay_id: Text,
  was: PestProgress,
  is_now: PestProgress,
  max_weeks: Int,
  today: Date,
) {
  require before.saved_count(id) is none and after.has_set_count(before, id, count)
  require was.id == is_now.id and max_weeks >= 1
  require was.follows_records(before, bay_id, max_weeks, today)
  require is_now.follows_records(after, bay_id, max_weeks, today)
  require leaves_in(after.saved_samples(count.report.bay_id, was.id), count.monday())
    < after.saved_settings().min_leaves
  claim (was.advice.status is :needs_release) == (is_now.advice.status is :needs_release)

  (others, all) = (before.saved_samples(bay_id, was.id), after.saved_samples(bay_id, was.id))
  min_leaves = after.saved_settings().min_leaves
  state.new_count_keeps_others(before, after, id, count, bay_id)
  prove every monday: Date {
    identical(in_week(others, monday), in_week(all, monday))
      or leaves_in(others, monday) <= leaves_in(all, monday) < min_leaves
  } by {
    totals.leaves_out(after.saved_counts(bay_id), id, monday, was.id, was.predator_id)
  }

  (these, those) =
    (in_crop(others, :current, was.crop_began), in_crop(all, :current, was.crop_began))
  prove every monday: Date {
    identical(in_week(these, monday), in_week(those, monday))
      or leaves_in(these, monday) <= leaves_in(those, monday) < min_leaves
  } by {
    totals.splits_no_week(others, monday, :current, was.crop_began)
    totals.splits_no_week(all, monday, :current, was.crop_began)
  }

  has_crop_trail(was, before, bay_id, was.crop_began, these, min_leaves, max_weeks, today)
  has_crop_trail(is_now, after, bay_id, was.crop_began, those, min_leaves, max_weeks, today)
  totals.ignores_thin_weeks(was.trail.full_weeks, is_now.trail.full_weeks, these, those, min_leaves)
  totals.full_week_implies_latest_week(
    was.trail.full_weeks, was.trail.weeks, these, min_leaves, max_weeks,
  )
  totals.full_week_implies_latest_week(
    is_now.trail.full_weeks, is_now.trail.weeks, those, min_leaves, max_weeks,
  )
  prove identical(before.saved_releases(bay_id), after.saved_releases(bay_id))
  sorts_one_way(
    was.release_days,
    is_now.release_days,
    after.saved_releases(bay_id),
    was.predator_id,
  )
  prove was.limits == is_now.limits
  recommends_alike(was, is_now, today)
}

// A new count that leaves a pest blank changes none of that pest's weeks or advice, in any bay.
pub proof fn blank_changes_nothing(
  before: State,
  after: State,
  id: Text,
  count: Count,
  bay_id: Text,
  was: PestProgress,
  is_now: PestProgress,
  max_weeks: Int,
  today: Date,
) {
  require before.saved_count(id) is none and after.has_set_count(before, id, count)
  require was.id == is_now.id and tally(count.report.pests, was.id) is none
  require was.follows_records(before, bay_id, max_weeks, today)
  require is_now.follows_records(after, bay_id, max_weeks, today)
  claim was.trail == is_now.trail and was.advice == is_now.advice

  state.new_count_keeps_others(before, after, id, count, bay_id)
  totals.ignores_blank(after.saved_counts(bay_id), id, was.id, was.predator_id)
  prove identical(before.saved_samples(bay_id, was.id), after.saved_samples(bay_id, was.id))
  goes_by_crop(before, after, id, count, bay_id, was, is_now, max_weeks, today)
}

// Reporting, correcting or removing a count from before a bay's current crop changes nothing that's
// shown of a pest in that crop. `count` is what that one now is, or none if it has gone.
pub proof fn earlier_count_changes_nothing(
  before: State,
  after: State,
  id: Text,
  count: Count?,
  bay_id: Text,
  was: PestProgress,
  is_now: PestProgress,
  max_weeks: Int,
  today: Date,
) {
  require after.has_set_count(before, id, count)
  require is_outside_crop(before.saved_count(id), before, bay_id)
    and is_outside_crop(count, before, bay_id)
  require was.id == is_now.id
  require was.follows_records(before, bay_id, max_weeks, today)
  require is_now.follows_records(after, bay_id, max_weeks, today)
  claim was == is_now

  state.any_count_change_keeps_others(before, after, id, count, bay_id)
  totals.ignores_earlier(before.saved_counts(bay_id), id, was.crop_began, was.id, was.predator_id)
  totals.ignores_earlier(after.saved_counts(bay_id), id, was.crop_began, was.id, was.predator_id)
  goes_by_crop(before, after, id, count, bay_id, was, is_now, max_weeks, today)
}

spec fn is_outside_crop(count: Count?, db: State, bay_id: Str) -> Bool {
  report = count?.report else return true
  report.bay_id != bay_id
    or (db.saved_bay(bay_id)?.crop_began is some(monday) and report.day < monday)
}
