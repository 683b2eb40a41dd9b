// How one pest is doing in one bay.
import time { Date }
import server/backend { User }
import ../share/advice { Advice, advise }
import ../share/planting { Monday }
import ../share/limits { Limits }
import ../share/reports { Sample, tally }
import ./bays { ListedBay }
import ./records { Count, Release }
import ./state { State }
import ./totals { ends_over_ratio, has_unchecked_pests, in_crop, in_week, leaves_in }
import ./weeks { Trail }

// `trail` stops at `crop_began`. `release_days` is those of its own predator in any crop, oldest
// first.
pub data PestProgress {
  key id: Int,
  name: Text,
  predator_id: Int,
  predator: Text,
  limits: Limits,
  crop_began: Monday?,
  trail: Trail,
  release_days: List<Date>,
  advice: Advice,
}

// Returns the progress of each of these pests, in the same order.
pub fn of_pests(
  user: User,
  db: State,
  bay: ListedBay,
  pest_ids: [Int],
  max_weeks: Int,
  today: Date,
) -> List<PestProgress> {
  proved require max_weeks >= 1  // The latest counted week can warn.
  proved require bay.is_saved_in(db)
  proved require every id in pest_ids { 0 <= id < db.saved_lists().pests.size }
  claim identical(result.map(pest => pest.id), pest_ids)
  claim every pest in result { pest.follows_records(db, bay.id, max_weeks, today) }
  claim every pest in result { pest.avoids_harms(db, bay.id, today) }

  (releases, trails) =
    (db.releases_in(user, bay.id), weeks.trails(user, db, bay.id, :current, pest_ids, max_weeks))
  var found = List<PestProgress>()
  for i, trail in take trails {
    invariant identical(found.map(pest => pest.id), pest_ids[..i])
    invariant every pest in found {
      pest.follows_records(db, bay.id, max_weeks, today) and pest.avoids_harms(db, bay.id, today)
    }

    found.push(of_pest(user, db, bay, pest_ids[i], trail, releases, proof_only(max_weeks), today))
  }

  found
}

fn of_pest(
  user: User,
  db: State,
  bay: ListedBay,
  id: Int,
  take trail: Trail,
  releases: [(Text, Release)],
  max_weeks: ProofOnly<Int>,
  today: Date,
) -> PestProgress {
  proved require max_weeks >= 1 and 0 <= id < db.saved_lists().pests.size
  proved require bay.is_saved_in(db)
  proved require trail.is_of(
    db.saved_crop_samples(bay.id, id, :current),
    max_weeks,
    db.saved_settings().min_leaves,
  )
  proved require identical(releases, db.saved_releases(bay.id))
  claim result.id == id and result.follows_records(db, bay.id, max_weeks, today)
  claim result.avoids_harms(db, bay.id, today)

  lists = db.lists(user)
  (pest, limits) = (lists.pests[id], lists.limits_for(id, db.settings(user).min_leaves))
  (release_days, crop_began) = (days_of(releases, pest.predator_id), db.crop_began(user, bay.id))
  advised = advise(trail.full_weeks, trail.weeks.last(), release_days, limits, today)
  proof is_sound(trail, db.saved_samples(bay.id, id), crop_began, max_weeks, limits, today)
  is_retired = bay.is_retired or pest.is_retired
  PestProgress {
    id,
    name: pest.name,
    predator_id: pest.predator_id,
    predator: lists.predators[pest.predator_id].name,
    limits,
    crop_began,
    trail,
    release_days,
    advice: if is_retired { Advice { ..advised, status: :retired } } else { advised },
  }
}

fn days_of(releases: [(Text, Release)], predator_id: Int) -> List<Date> {
  claim are_release_days(result, releases, predator_id)
  claim every (_, release) in releases {
    release.predator_id != predator_id or result.has(release.day)
  }

  claim every day in result {
    any (_, release) in releases { release.predator_id == predator_id and release.day == day }
  }

  releases
    .filter(((_, release)) => release.predator_id == predator_id)
    .map(((_, release)) => release.day)
    .sorted()
}

// ## What's claimed of each pest that's shown

pub spec fn PestProgress.follows_records(
  self,
  db: State,
  bay_id: Str,
  max_weeks: Int,
  today: Date,
) -> Bool {
  bay = db.saved_bay(bay_id) else return false
  pest = db.saved_lists().pests.get(@id) else return false
  predator = db.saved_lists().predators.get(pest.predator_id) else return false
  min_leaves = db.saved_settings().min_leaves
  advised = @advised(today)
  (@name, @predator_id, @predator) == (pest.name, pest.predator_id, predator.name)
    and @limits
      == Limits { pests_per_predator: pest.ratio, waiting_days: predator.waiting_days, min_leaves }
    and @crop_began == bay.crop_began
    and @trail.is_of(db.saved_crop_samples(bay_id, @id, :current), max_weeks, min_leaves)
    and are_release_days(@release_days, db.saved_releases(bay_id), pest.predator_id)
    and @advice
      == if bay.is_retired or pest.is_retired {
        Advice { ..advised, status: :retired }
      } else {
        advised
      }
}

spec fn PestProgress.advised(self, today: Date) -> Advice {
  advise(@trail.full_weeks, @trail.weeks.last(), @release_days, @limits, today)
}

spec fn are_release_days(days: [Date], saved: [(Text, Release)], predator_id: Int) -> Bool {
  own = saved.filter(((_, release)) => release.predator_id == predator_id)
  is_permutation(days, own.map(((_, release)) => release.day))
    and every i in 1..days.size { days[i - 1] <= days[i] }
}

// The harms, in terms of the saved rows alone: a second release before the first has had its time,
// a wait that's denied or made up, and an all-clear where the pest was last seen with nothing to
// eat it, or with too little, or where too few leaves have been examined for it lately. Nor does an
// earlier crop earn the all-clear or a release: each takes counts that are dated in this one.
pub spec fn PestProgress.avoids_harms(self, db: State, bay_id: Str, today: Date) -> Bool {
  pest = db.saved_lists().pests.get(@id) else return false
  samples = db.saved_samples(bay_id, @id)
  began = db.saved_bay(bay_id)?.crop_began
  not (@advice.status is :needs_release
      and (is_too_soon(db, bay_id, pest.predator_id, today) or not has_two_weeks(samples, began)))
    and (@advice.days_to_wait > 0) == is_too_soon(db, bay_id, pest.predator_id, today)
    and if @advice.status.is_winning() {
      is_known(samples, began, db.saved_settings().min_leaves, today)
        and not has_unchecked_pests(samples)
        and not ends_over_ratio(samples, pest.ratio)
    }
}

spec fn is_known(samples: [Sample], began: Monday?, min_leaves: Int, today: Date) -> Bool {
  any monday: Date {
    time.days_between(monday, today.monday()) <= 7
      and not (began is some(first) and monday < first)
      and leaves_in(samples, monday) >= min_leaves
  }
}

spec fn has_two_weeks(samples: [Sample], began: Monday?) -> Bool {
  any earlier in samples {
    not (began is some(first) and earlier.day < first)
      and any later in samples { earlier.monday() < later.monday() }
  }
}

// Carries what a trail shows of the current crop over to the terms of the harms.
proof fn is_sound(
  trail: Trail,
  samples: [Sample],
  began: Monday?,
  max_weeks: Int,
  limits: Limits,
  today: Date,
) {
  spec (current, ratio) = (in_crop(samples, :current, began), limits.pests_per_predator)

  require max_weeks >= 1 and trail.is_of(current, max_weeks, limits.min_leaves)

  claim if trail.full_weeks.size >= 2 { has_two_weeks(samples, began) }
  claim if trail.full_weeks.last() is some(week)
      and time.days_between(week.monday, today.monday()) <= 7 {
    is_known(samples, began, limits.min_leaves, today)
  }

  claim if trail.weeks.last() is some(week)
      and (has_unchecked_pests(samples) or ends_over_ratio(samples, ratio)) {
    week.pests * 10 > week.predators * ratio.units
  }

  if trail.full_weeks.first() is some(week) { totals.is_from_crop(week, samples, began) }
  if trail.full_weeks.last() is some(week) { totals.is_from_crop(week, samples, began) }
  totals.has_weeks_exactly_if_counted(trail.weeks, current, max_weeks)
  totals.shows_unchecked_pests(trail.weeks, current, max_weeks)
  if not current.is_empty() { totals.bad_ending_is_in_crop(samples, began, ratio) }
}

// Whether any release of this predator in the bay is less than its waiting period old.
pub spec fn is_too_soon(db: State, bay_id: Str, predator_id: Int, today: Date) -> Bool {
  predator = db.saved_lists().predators.get(predator_id) else return true
  any (_, release) in db.saved_releases(bay_id) {
    release.predator_id == predator_id
      and time.days_between(release.day, today) < predator.waiting_days
  }
}

// A new count that leaves a pest's week thin never brings about or withdraws its recommendation.
// `was` and `is_now` are the pest as one screen shows it in a bay, before and after what
// `counts.add` claims to do.
pub proof fn thin_count_decides_nothing(
  before: State,
  after: State,
  id: Text,
  count: Count,
  bay_id: Text,
  was: PestProgress,
  is_now: PestProgress,
  max_weeks: Int,
  today: Date,
) {
  require before.saved_count(id) is none and after.has_set_count(before, id, count)
  require was.id == is_now.id and max_weeks >= 1
  require was.follows_records(before, bay_id, max_weeks, today)
  require is_now.follows_records(after, bay_id, max_weeks, today)
  require leaves_in(after.saved_samples(count.report.bay_id, was.id), count.monday())
    < after.saved_settings().min_leaves
  claim (was.advice.status is :needs_release) == (is_now.advice.status is :needs_release)

  (others, all) = (before.saved_samples(bay_id, was.id), after.saved_samples(bay_id, was.id))
  min_leaves = after.saved_settings().min_leaves
  state.new_count_keeps_others(before, after, id, count, bay_id)
  prove every monday: Date {
    identical(in_week(others, monday), in_week(all, monday))
      or leaves_in(others, monday) <= leaves_in(all, monday) < min_leaves
  } by {
    totals.leaves_out(after.saved_counts(bay_id), id, monday, was.id, was.predator_id)
  }

  (these, those) =
    (in_crop(others, :current, was.crop_began), in_crop(all, :current, was.crop_began))
  prove every monday: Date {
    identical(in_week(these, monday), in_week(those, monday))
      or leaves_in(these, monday) <= leaves_in(those, monday) < min_leaves
  } by {
    totals.splits_no_week(others, monday, :current, was.crop_began)
    totals.splits_no_week(all, monday, :current, was.crop_began)
  }

  has_crop_trail(was, before, bay_id, was.crop_began, these, min_leaves, max_weeks, today)
  has_crop_trail(is_now, after, bay_id, was.crop_began, those, min_leaves, max_weeks, today)
  totals.ignores_thin_weeks(was.trail.full_weeks, is_now.trail.full_weeks, these, those, min_leaves)
  totals.full_week_implies_latest_week(
    was.trail.full_weeks, was.trail.weeks, these, min_leaves, max_weeks,
  )
  totals.full_week_implies_latest_week(
    is_now.trail.full_weeks, is_now.trail.weeks, those, min_leaves, max_weeks,
  )
  prove identical(before.saved_releases(bay_id), after.saved_releases(bay_id))
  sorts_one_way(
    was.release_days,
    is_now.release_days,
    after.saved_releases(bay_id),
    was.predator_id,
  )
  prove was.limits == is_now.limits
  recommends_alike(was, is_now, today)
}

// Whether a pest is recommended doesn't depend on its latest counted week, so long as it has one.
proof fn recommends_alike(was: PestProgress, is_now: PestProgress, today: Date) {
  spec (full, days) = (was.trail.full_weeks, was.release_days)

  require identical(full, is_now.trail.full_weeks) and identical(days, is_now.release_days)
  require was.limits == is_now.limits
  require full.is_empty() or not (was.trail.weeks.is_empty() or is_now.trail.weeks.is_empty())

  claim (was.advised(today).status is :needs_release)
    == (is_now.advised(today).status is :needs_release)
}

// A new count that leaves a pest blank changes none of that pest's weeks or advice, in any bay.
pub proof fn blank_changes_nothing(
  before: State,
  after: State,
  id: Text,
  count: Count,
  bay_id: Text,
  was: PestProgress,
  is_now: PestProgress,
  max_weeks: Int,
  today: Date,
) {
  require before.saved_count(id) is none and after.has_set_count(before, id, count)
  require was.id == is_now.id and tally(count.report.pests, was.id) is none
  require was.follows_records(before, bay_id, max_weeks, today)
  require is_now.follows_records(after, bay_id, max_weeks, today)
  claim was.trail == is_now.trail and was.advice == is_now.advice

  state.new_count_keeps_others(before, after, id, count, bay_id)
  totals.ignores_blank(after.saved_counts(bay_id), id, was.id, was.predator_id)
  prove identical(before.saved_samples(bay_id, was.id), after.saved_samples(bay_id, was.id))
  goes_by_crop(before, after, id, count, bay_id, was, is_now, max_weeks, today)
}

// Reporting, correcting or removing a count from before a bay's current crop changes nothing that's
// shown of a pest in that crop. `count` is what that one now is, or none if it has gone.
pub proof fn earlier_count_changes_nothing(
  before: State,
  after: State,
  id: Text,
  count: Count?,
  bay_id: Text,
  was: PestProgress,
  is_now: PestProgress,
  max_weeks: Int,
  today: Date,
) {
  require after.has_set_count(before, id, count)
  require is_outside_crop(before.saved_count(id), before, bay_id)
    and is_outside_crop(count, before, bay_id)
  require was.id == is_now.id
  require was.follows_records(before, bay_id, max_weeks, today)
  require is_now.follows_records(after, bay_id, max_weeks, today)
  claim was == is_now

  state.any_count_change_keeps_others(before, after, id, count, bay_id)
  totals.ignores_earlier(before.saved_counts(bay_id), id, was.crop_began, was.id, was.predator_id)
  totals.ignores_earlier(after.saved_counts(bay_id), id, was.crop_began, was.id, was.predator_id)
  goes_by_crop(before, after, id, count, bay_id, was, is_now, max_weeks, today)
}

spec fn is_outside_crop(count: Count?, db: State, bay_id: Str) -> Bool {
  report = count?.report else return true
  report.bay_id != bay_id
    or (db.saved_bay(bay_id)?.crop_began is some(monday) and report.day < monday)
}

// A change to a count only shows in a pest's progress through the current crop's samples.
proof fn goes_by_crop(
  before: State,
  after: State,
  id: Text,
  count: Count?,
  bay_id: Text,
  was: PestProgress,
  is_now: PestProgress,
  max_weeks: Int,
  today: Date,
) {
  require after.has_set_count(before, id, count) and was.id == is_now.id
  require was.follows_records(before, bay_id, max_weeks, today)
  require is_now.follows_records(after, bay_id, max_weeks, today)

  spec samples = in_crop(after.saved_samples(bay_id, was.id), :current, was.crop_began)

  require identical(
    in_crop(before.saved_samples(bay_id, was.id), :current, was.crop_began),
    samples,
  )

  claim was == is_now

  min_leaves = after.saved_settings().min_leaves
  has_crop_trail(was, before, bay_id, was.crop_began, samples, min_leaves, max_weeks, today)
  has_crop_trail(is_now, after, bay_id, was.crop_began, samples, min_leaves, max_weeks, today)
  totals.pools_one_way(was.trail.weeks, is_now.trail.weeks, samples, max_weeks)
  totals.ignores_thin_weeks(
    was.trail.full_weeks, is_now.trail.full_weeks, samples, samples, min_leaves,
  )
  prove identical(before.saved_releases(bay_id), after.saved_releases(bay_id))
  sorts_one_way(
    was.release_days,
    is_now.release_days,
    after.saved_releases(bay_id),
    was.predator_id,
  )
}

// Restates `follows_records` in the caller's terms, which the prover doesn't match up by itself.
proof fn has_crop_trail(
  pest: PestProgress,
  db: State,
  bay_id: Text,
  began: Monday?,
  samples: [Sample],
  min_leaves: Int,
  max_weeks: Int,
  today: Date,
) {
  require pest.follows_records(db, bay_id, max_weeks, today)
  require began == db.saved_bay(bay_id)?.crop_began and min_leaves == db.saved_settings().min_leaves
  require identical(samples, in_crop(db.saved_samples(bay_id, pest.id), :current, began))
  claim pest.trail.is_of(samples, max_weeks, min_leaves)

  prove identical(samples, db.saved_crop_samples(bay_id, pest.id, :current))
}

proof fn sorts_one_way(these: [Date], those: [Date], saved: [(Text, Release)], predator_id: Int) {
  require are_release_days(these, saved, predator_id), are_release_days(those, saved, predator_id)
  claim identical(these, those)

  prove is_permutation(these, those)

  permutation_sorted(these, those, (a, b) => a < b)
}
