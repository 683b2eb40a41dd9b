// How each bay is doing. Nothing here is saved, so a correction or a new limit shows at once.
import time { Date }
import server/backend { Now, User }
import ../share/advice { Advice, advise }
import ../share/limits { Limits }
import ../share/pooling { Week }
import ./bays { ListedBay }
import ./counts { ListedCount }
import ./records { Count, Release }
import ./releases { Target }
import ./state { State }
import ./totals { are_latest_weeks, in_week, is_last_day, is_total }
import ./weeks

// `weeks` and `release_days` are oldest first.
pub data BayProgress {
  key id: Text,
  name: Text,
  weeks: List<Week>,
  last_counted: Date?,
  release_days: List<Date>,
  advice: Advice,
  target: Target,
}

pub data Overview { today: Date, limits: Limits, bays: List<BayProgress> }

const overview_weeks = 6

export query overview(user: User, db: State, now: Now) -> Overview {
  today = db.today(now)
  progress = bays.in_use(user, db).map(bay => progress_of(user, db, bay, overview_weeks, today))

  Overview { today, limits: db.settings(user).limits, bays: progress }
}

// How far back a bay's history goes.
pub type Span = quarter | half_year | everything

table max_weeks(span: Span) -> Int {
  :quarter    => 13
  :half_year  => 26
  :everything => Int.max_value()
}

pub data History { today: Date, limits: Limits, bay: BayProgress, counts: List<ListedCount> }

export query history(user: User, db: State, now: Now, id: Text, span: Span) -> History {
  today = db.today(now)
  bay = progress_of(user, db, ListedBay(id, db.bay(user, id)), max_weeks(span), today)
  listed = bay.weeks
    .flat_map(week => db.counts_in(user, id, week.monday))
    .map(((count_id, count)) => ListedCount(user, db, count_id, count))
  History {
    today,
    limits: db.settings(user).limits,
    bay,
    counts: listed.sorted_by(count => count.report.day).reversed(),
  }
}

fn progress_of(user: User, db: State, bay: ListedBay, week_limit: Int, today: Date) -> BayProgress {
  require week_limit >= 2
  claim result.id == bay.id and result.name == bay.name
  claim has_latest_weeks(result, db.saved_counts(bay.id), week_limit)
  claim has_every_release(result, db.saved_releases(bay.id))
  claim if not bay.is_retired {
    result.advice == advise(result.weeks, result.release_days, db.settings(user).limits, today)
  }

  (latest, last_counted) = weeks.latest(user, db, bay.id, week_limit)
  release_days = db.releases_in(user, bay.id).map(((_, release)) => release.day).sorted()
  advised = advise(latest, release_days, db.settings(user).limits, today)
  BayProgress {
    id: bay.id,
    name: bay.name,
    advice: if bay.is_retired { Advice { ..advised, status: :retired } } else { advised },
    weeks: latest,
    last_counted,
    release_days,
    target: releases.target(user, db, bay.id),
  }
}

spec fn has_latest_weeks(bay: BayProgress, counts: [(Text, Count)], week_limit: Int) -> Bool {
  are_latest_weeks(bay.weeks.map(week => week.monday), counts, week_limit)
    and (every week in bay.weeks { is_total(week, in_week(counts, week.monday)) })
    and is_last_day(bay.last_counted, counts)
}

spec fn has_every_release(bay: BayProgress, saved: [(Text, Release)]) -> Bool {
  is_permutation(bay.release_days, saved.map(((_, release)) => release.day))
    and every i in 1..bay.release_days.size { bay.release_days[i - 1] <= bay.release_days[i] }
}
