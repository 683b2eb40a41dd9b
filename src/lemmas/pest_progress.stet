// Steps toward the claims in ../pest_claims.stet.
part of pest_progress

// Carries what a trail shows of the current crop over to the terms of the harms.
proof fn is_sound(
  trail: Trail,
  samples: [Sample],
  began: Monday?,
  max_weeks: Int,
  limits: Limits,
  today: Date,
) {
  spec (current, ratio) = (in_crop(samples, :current, began), limits.pests_per_predator)

  require max_weeks >= 1 and trail.is_of(current, max_weeks, limits.min_leaves)

  claim if trail.full_weeks.size >= 2 { has_two_weeks(samples, began) }
  claim if trail.full_weeks.last() is some(week)
      and time.days_between(week.monday, today.monday()) <= 7 {
    is_known(samples, began, limits.min_leaves, today)
  }

  claim if trail.weeks.last() is some(week)
      and (has_unchecked_pests(samples) or ends_over_ratio(samples, ratio)) {
    week.pests * 10 > week.predators * ratio.units
  }

  if trail.full_weeks.first() is some(week) { totals.is_from_crop(week, samples, began) }
  if trail.full_weeks.last() is some(week) { totals.is_from_crop(week, samples, began) }
  totals.has_weeks_exactly_if_counted(trail.weeks, current, max_weeks)
  totals.shows_unchecked_pests(trail.weeks, current, max_weeks)
  if not current.is_empty() { totals.bad_ending_is_in_crop(samples, began, ratio) }
}

// Whether a pest is recommended doesn't depend on its latest counted week, so long as it has one.
proof fn recommends_alike(was: PestProgress, is_now: PestProgress, today: Date) {
  spec (full, days) = (was.trail.full_weeks, was.release_days)

  require identical(full, is_now.trail.full_weeks) and identical(days, is_now.release_days)
  require was.limits == is_now.limits
  require full.is_empty() or not (was.trail.weeks.is_empty() or is_now.trail.weeks.is_empty())

  claim (was.advised(today).status is :needs_release)
    == (is_now.advised(today).status is :needs_release)
}

// A change to a count only shows in a pest's progress through the current crop's samples.
proof fn goes_by_crop(
  before: State,
  after: State,
  id: Text,
  count: Count?,
  bay_id: Text,
  was: PestProgress,
  is_now: PestProgress,
  max_weeks: Int,
  today: Date,
) {
  require after.has_set_count(before, id, count) and was.id == is_now.id
  require was.follows_records(before, bay_id, max_weeks, today)
  require is_now.follows_records(after, bay_id, max_weeks, today)

  spec samples = in_crop(after.saved_samples(bay_id, was.id), :current, was.crop_began)

  require identical(
    in_crop(before.saved_samples(bay_id, was.id), :current, was.crop_began),
    samples,
  )

  claim was == is_now

  min_leaves = after.saved_settings().min_leaves
  has_crop_trail(was, before, bay_id, was.crop_began, samples, min_leaves, max_weeks, today)
  has_crop_trail(is_now, after, bay_id, was.crop_began, samples, min_leaves, max_weeks, today)
  totals.pools_one_way(was.trail.weeks, is_now.trail.weeks, samples, max_weeks)
  totals.ignores_thin_weeks(
    was.trail.full_weeks, is_now.trail.full_weeks, samples, samples, min_leaves,
  )
  prove identical(before.saved_releases(bay_id), after.saved_releases(bay_id))
  sorts_one_way(
    was.release_days,
    is_now.release_days,
    after.saved_releases(bay_id),
    was.predator_id,
  )
}

// Restates `follows_records` in the caller's terms, which the prover doesn't match up by itself.
proof fn has_crop_trail(
  pest: PestProgress,
  db: State,
  bay_id: Text,
  began: Monday?,
  samples: [Sample],
  min_leaves: Int,
  max_weeks: Int,
  today: Date,
) {
  require pest.follows_records(db, bay_id, max_weeks, today)
  require began == db.saved_bay(bay_id)?.crop_began and min_leaves == db.saved_settings().min_leaves
  require identical(samples, in_crop(db.saved_samples(bay_id, pest.id), :current, began))
  claim pest.trail.is_of(samples, max_weeks, min_leaves)

  prove identical(samples, db.saved_crop_samples(bay_id, pest.id, :current))
}

proof fn sorts_one_way(these: [Date], those: [Date], saved: [(Text, Release)], predator_id: Int) {
  require are_release_days(these, saved, predator_id), are_release_days(those, saved, predator_id)
  claim identical(these, those)

  prove is_permutation(these, those)

  permutation_sorted(these, those, (a, b) => a < b)
}
