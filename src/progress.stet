// How each bay is doing. Nothing here is saved, so a correction or a new limit shows at once.
import time { Date }
import server/backend { Now, User }
import ../share/advice { Advice, advise }
import ../share/limits { Limits }
import ../share/pooling { pool, Week }
import ./bays { ListedBay }
import ./counts { ListedCount }
import ./releases { Target }
import ./state { State }

// `weeks` and `release_days` are oldest first.
pub data BayProgress {
  key id: Text,
  name: Text,
  weeks: List<Week>,
  last_counted: Date?,
  release_days: List<Date>,
  advice: Advice,
  target: Target,
}

pub data Overview { today: Date, limits: Limits, bays: List<BayProgress> }

const overview_weeks = 6

export query overview(user: User, db: State, now: Now) -> Overview {
  today = db.today(now)
  progress = bays.in_use(user, db).map(bay => progress_of(user, db, bay, overview_weeks, today))

  Overview { today, limits: db.settings(user).limits, bays: progress }
}

// How far back a bay's history goes.
pub type Span = quarter | half_year | everything

table max_weeks(span: Span) -> Int {
  :quarter    => 13
  :half_year  => 26
  :everything => Int.max_value()
}

pub data History { today: Date, limits: Limits, bay: BayProgress, counts: List<ListedCount> }

export query history(user: User, db: State, now: Now, id: Text, span: Span) -> History {
  today = db.today(now)
  bay = progress_of(user, db, ListedBay(id, db.bay(user, id)), max_weeks(span), today)
  listed = bay.weeks
    .flat_map(week => db.counts_in(user, id, week.monday))
    .map(((count_id, count)) => ListedCount(user, db, count_id, count))
  History {
    today,
    limits: db.settings(user).limits,
    bay,
    counts: listed.sorted_by(count => count.report.day).reversed(),
  }
}

fn progress_of(user: User, db: State, bay: ListedBay, week_limit: Int, today: Date) -> BayProgress {
  mondays = db.counted_weeks(user, bay.id, week_limit)
  latest = mondays.flat_map(monday => db.counts_in(user, bay.id, monday))
  reports = latest.map(((_, count)) => count.report)
  weeks = pool(reports)
  release_days = db.releases_in(user, bay.id).map(((_, release)) => release.day).sorted()
  advised = advise(weeks, release_days, db.settings(user).limits, today)
  BayProgress {
    id: bay.id,
    name: bay.name,
    advice: if bay.is_retired { Advice { ..advised, status: :retired } } else { advised },
    weeks,
    last_counted: reports.map(report => report.day).max(),
    release_days,
    target: releases.target(user, db, bay.id),
  }
}
