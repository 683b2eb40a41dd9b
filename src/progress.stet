// How each bay is doing. Nothing here is saved, so a correction or a new limit shows at once.
import time { Date }
import server/backend { Now, User }
import ../share/advice { Advice, advise }
import ../share/limits { Limits }
import ../share/lists { Lists }
import ./bays { ListedBay }
import ./counts { ListedCount }
import ./records { Bay, Count, Release }
import ./releases { Target }
import ./state { State }
import ./totals { ends_over_ratio, has_unchecked_pests, leaves_in }
import ./weeks { Trail }

// `release_days` is oldest first.
pub data BayProgress {
  key id: Text,
  name: Text,
  trail: Trail,
  release_days: List<Date>,
  advice: Advice,
  target: Target,
}

pub data Overview { today: Date, lists: Lists, limits: Limits, bays: List<BayProgress> }

const overview_weeks = 6

export query overview(user: User, db: State, now: Now) -> Overview {
  claim succeeds and result.today == db.today(now) and result.limits == db.saved_limits()
  claim succeeds and every bay in result.bays { follows_records(bay, db, 6, result.today) }
  claim succeeds and every bay in result.bays { avoids_harms(bay, db, result.today) }

  // It has each bay that's in use, once, and no other.
  claim succeeds and result.bays.all_distinct(bay => bay.id)
  claim succeeds and every (id, saved) in db.saved_bays() {
    saved.is_retired != any bay in result.bays { bay.id == id }
  }

  today = db.today(now)
  progress = bays.in_use(user, db).map(bay => { progress_of(user, db, bay, overview_weeks, today) })

  Overview {
    today,
    lists: db.lists(user),
    limits: db.lists(user).limits_for(0, db.settings(user).min_leaves),
    bays: progress,
  }
}

// How far back a bay's history goes.
pub type Span = quarter | half_year | everything

table max_weeks(span: Span) -> Int {
  :quarter    => 13
  :half_year  => 26
  :everything => Int.max_value()
}

pub data History {
  today: Date,
  lists: Lists,
  limits: Limits,
  bay: BayProgress,
  counts: List<ListedCount>,
}

export query history(user: User, db: State, now: Now, id: Text, span: Span) -> History {
  spec asked_for = match span {
    :quarter => 13
    :half_year => 26
    :everything => Int.max_value()
  }

  claim succeeds == (db.saved_bay(id) is not none)
  claim if succeeds {
    result.today == db.today(now) and result.limits == db.saved_limits()
  }

  claim if succeeds {
    result.bay.id == id and follows_records(result.bay, db, asked_for, result.today)
  }

  claim if succeeds { avoids_harms(result.bay, db, result.today) }

  (today, bay) = (db.today(now), ListedBay(id, db.bay(user, id)))
  progress = progress_of(user, db, bay, max_weeks(span), today)
  charted = progress.trail.weeks.flat_map(week => db.counts_in(user, id, week.monday))
  listed = charted.map(((count_id, count)) => ListedCount(user, db, count_id, count))
  History {
    today,
    lists: db.lists(user),
    limits: db.lists(user).limits_for(0, db.settings(user).min_leaves),
    bay: progress,
    counts: listed.sorted_by(count => count.report.day).reversed(),
  }
}

fn progress_of(user: User, db: State, bay: ListedBay, week_limit: Int, today: Date) -> BayProgress {
  proved require week_limit >= 1  // The latest counted week can warn.
  proved require db.saved_bay(bay.id) == Bay { name: bay.name, is_retired: bay.is_retired }
  claim result.id == bay.id and follows_records(result, db, week_limit, today)
  claim avoids_harms(result, db, today)

  trail = weeks.trail(user, db, bay.id, week_limit)
  proof totals.shows_unchecked_pests(trail.weeks, db.saved_samples(bay.id, 0), week_limit)
  release_days = db.releases_in(user, bay.id)
    .filter(((_, release)) => release.predator_id == 0)
    .map(((_, release)) => release.day)
    .sorted()
  limits = db.lists(user).limits_for(0, db.settings(user).min_leaves)
  advised = advise(trail.full_weeks, trail.weeks.last(), release_days, limits, today)
  BayProgress {
    id: bay.id,
    name: bay.name,
    advice: if bay.is_retired { Advice { ..advised, status: :retired } } else { advised },
    trail,
    release_days,
    target: releases.target(user, db, bay.id),
  }
}

// ## What's claimed of each bay that's shown

spec fn follows_records(bay: BayProgress, db: State, week_limit: Int, today: Date) -> Bool {
  saved = db.saved_bay(bay.id) else return false
  advised =
    advise(bay.trail.full_weeks, bay.trail.weeks.last(), bay.release_days, db.saved_limits(), today)
  bay.name == saved.name
    and bay.trail.is_of(db.saved_samples(bay.id, 0), week_limit, db.saved_limits().min_leaves)
    and has_every_release(bay, db.saved_releases(bay.id))
    and bay.target.bay_id == bay.id
    and bay.target.last_release_id == db.saved_releases(bay.id).last()?.0
    and if saved.is_retired { bay.advice.status is :retired } else { bay.advice == advised }
}

spec fn has_every_release(bay: BayProgress, saved: [(Text, Release)]) -> Bool {
  is_permutation(bay.release_days, saved.map(((_, release)) => release.day))
    and every i in 1..bay.release_days.size { bay.release_days[i - 1] <= bay.release_days[i] }
}

// The harms, in terms of the saved rows alone: a second release before the first has had its time,
// and an all-clear where pests were last seen with nothing to eat them, or with too little, or
// where too few leaves have been examined lately.
spec fn avoids_harms(bay: BayProgress, db: State, today: Date) -> Bool {
  is_too_soon = any (_, release) in db.saved_releases(bay.id) {
    time.days_between(release.day, today) < db.saved_limits().waiting_days
  }

  (counts, limits) = (db.saved_samples(bay.id, 0), db.saved_limits())
  is_known = any monday: Date {
    time.days_between(monday, today.monday()) <= 7
      and leaves_in(counts, monday) >= limits.min_leaves
  }

  not (is_too_soon and bay.advice.status is :needs_release)
    and if bay.advice.status.is_winning() {
      is_known
        and not has_unchecked_pests(counts)
        and not ends_over_ratio(counts, limits.pests_per_predator)
    }
}

// A new count that leaves its week thin never brings about or withdraws a recommendation. `was` and
// `is_now` are the bay as one screen shows it, before and after what `counts.add` claims to do.
pub proof fn thin_count_decides_nothing(
  before: State,
  after: State,
  id: Text,
  count: Count,
  was: BayProgress,
  is_now: BayProgress,
  week_limit: Int,
  today: Date,
) {
  require before.saved_count(id) is none and after.has_set_count(before, id, count)
  require leaves_in(after.saved_samples(count.report.bay_id, 0), count.monday())
    < after.saved_limits().min_leaves
  require was.id == is_now.id and week_limit >= 1
  require follows_records(was, before, week_limit, today)
  require follows_records(is_now, after, week_limit, today)
  claim (was.advice.status is :needs_release) == (is_now.advice.status is :needs_release)

  (others, all) = (before.saved_samples(was.id, 0), after.saved_samples(was.id, 0))
  min_leaves = after.saved_limits().min_leaves
  state.keeps_other_counts(before, after, id, count, was.id)
  prove every monday: Date {
    identical(totals.in_week(others, monday), totals.in_week(all, monday))
      or leaves_in(others, monday) <= leaves_in(all, monday) < min_leaves
  } by {
    totals.leaves_out(after.saved_counts(was.id), id, monday, 0, 0)
  }

  totals.ignores_thin_weeks(was.trail.full_weeks, is_now.trail.full_weeks, others, all, min_leaves)
  totals.has_latest(was.trail.full_weeks, was.trail.weeks, others, min_leaves, week_limit)
  totals.has_latest(is_now.trail.full_weeks, is_now.trail.weeks, all, min_leaves, week_limit)
  prove identical(before.saved_releases(was.id), after.saved_releases(was.id))
  prove is_permutation(was.release_days, is_now.release_days)
  prove every day in was.release_days { is_now.release_days.has(day) }
  prove every day in is_now.release_days { was.release_days.has(day) }
}
