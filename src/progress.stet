// How each bay is doing. Nothing here is saved, so a correction or a new limit shows at once.
import time { Date }
import server/backend { Now, User }
import ../share/advice { is_bay_status, is_most_urgent, Status }
import ../share/lists { Lists }
import ../share/pooling { Week }
import ./bays { ListedBay }
import ./counts { ListedCount }
import ./pest_progress { is_too_soon, PestProgress }
import ./releases { Target }
import ./state { State }
import ./totals { are_pooled }
import ./weeks

// `pests` are in the order that they're listed, and `most_urgent` is a place among them.
// `recommended` is the ids of the predators to release, each of them once.
pub data BayProgress {
  key id: Text,
  name: Text,
  status: Status,
  pests: List<PestProgress>,
  most_urgent: Int,
  recommended: List<Int>,
  target: Target,
}

pub data Overview { today: Date, lists: Lists, bays: List<BayProgress> }

const overview_weeks = 6

export query overview(user: User, db: State, now: Now) -> Overview {
  claim succeeds and result.today == db.today(now) and result.lists == db.saved_lists()
  claim succeeds and every bay in result.bays { follows_records(bay, db, 6, result.today) }
  claim succeeds and every bay in result.bays { avoids_harms(bay, db, result.today) }

  claim succeeds and every bay in result.bays {
    db.saved_lists().are_pests_in_use(bay.pests.map(pest => pest.id))
  }

  // It has each bay that's in use, once, and no other.
  claim succeeds and result.bays.all_distinct(bay => bay.id)
  claim succeeds and every (id, saved) in db.saved_bays() {
    saved.is_retired != any bay in result.bays { bay.id == id }
  }

  (today, lists) = (db.today(now), db.lists(user))
  pest_ids = lists.pests_in_use()
  progress =
    bays.in_use(user, db).map(bay => progress_of(user, db, bay, pest_ids, overview_weeks, today))
  Overview { today, lists, bays: progress }
}

// How far back a bay's history goes.
pub type Span = quarter | half_year | everything

table Span.max_weeks(self) -> Int {
  :quarter    => 13
  :half_year  => 26
  :everything => Int.max_value()
}

// What a pest has from before the current crop. Only `:everything` goes back to its `weeks`.
pub data Earlier { is_counted: Bool, weeks: List<Week> }

// The bay has its retired pests too, and `earlier` has a place for each. `counts` is those in each
// week that any pest has in either.
pub data History {
  today: Date,
  lists: Lists,
  bay: BayProgress,
  crop_began: Date?,
  earlier: List<Earlier>,
  counts: List<ListedCount>,
}

export query history(user: User, db: State, now: Now, id: Text, span: Span) -> History {
  spec asked_for = match span {
    :quarter => 13
    :half_year => 26
    :everything => Int.max_value()
  }

  claim succeeds == (db.saved_bay(id) is not none)
  claim if succeeds {
    result.today == db.today(now) and result.lists == db.saved_lists()
  }

  claim if succeeds {
    result.bay.id == id and follows_records(result.bay, db, asked_for, result.today)
  }

  claim if succeeds { result.crop_began == db.saved_bay(id)?.crop_began }
  claim if succeeds { avoids_harms(result.bay, db, result.today) }
  claim if succeeds {
    result.bay.pests.size == db.saved_lists().pests.size
      and every i in 0..result.bay.pests.size { result.bay.pests[i].id == i }
  }

  claim if succeeds { are_earlier(result.earlier, db, id, span) }

  (today, lists, bay) = (db.today(now), db.lists(user), db.bay(user, id))
  progress = progress_of(user, db, ListedBay(id, bay), lists.pest_ids(), span.max_weeks(), today)
  earlier = before_crop(user, db, id, span)
  charted = earlier.flat_map(it => it.weeks) + progress.pests.flat_map(pest => pest.trail.weeks)
  var listed = List<ListedCount>()
  for monday in Set.of(charted.map(week => week.monday)) {
    for (count_id, count) in db.counts_in(user, id, monday) {
      listed.push(ListedCount(user, db, count_id, count))
    }
  }

  History {
    today,
    lists,
    bay: progress,
    crop_began: bay.crop_began,
    earlier,
    counts: listed.sorted_by(count => count.report.day).reversed(),
  }
}

fn before_crop(user: User, db: State, bay_id: Str, span: Span) -> List<Earlier> {
  claim are_earlier(result, db, bay_id, span)

  // One week is enough to tell whether a pest was counted.
  max_weeks = if span is :everything { span.max_weeks() } else { 1 }
  trails = weeks.trails(user, db, bay_id, :earlier, db.lists(user).pest_ids(), max_weeks)
  prove every id in 0..trails.size {
    trails[id].weeks.is_empty() == db.saved_crop_samples(bay_id, id, :earlier).is_empty()
  } by {
    totals.has_weeks_exactly_if_counted(
      trails[id].weeks,
      db.saved_crop_samples(bay_id, id, :earlier),
      max_weeks,
    )
  }

  trails.map(trail => Earlier {
    is_counted: not trail.weeks.is_empty(),
    weeks: if span is :everything { trail.weeks } else { [] },
  })
}

fn progress_of(
  user: User,
  db: State,
  bay: ListedBay,
  pest_ids: [Int],
  max_weeks: Int,
  today: Date,
) -> BayProgress {
  proved require max_weeks >= 1
  proved require every id in pest_ids { 0 <= id < db.saved_lists().pests.size }
  proved require every id: Int { not db.saved_lists().has_pest_in_use(id) or pest_ids.has(id) }
  proved require bay.is_saved_in(db)
  claim result.id == bay.id and follows_records(result, db, max_weeks, today)
  claim identical(result.pests.map(pest => pest.id), pest_ids)
  claim avoids_harms(result, db, today)

  pests = pest_progress.of_pests(user, db, bay, pest_ids, max_weeks, today)
  statuses = pests.map(pest => pest.advice.status)
  BayProgress {
    id: bay.id,
    name: bay.name,
    status: advice.bay_status(statuses),
    most_urgent: advice.most_urgent(statuses),
    recommended: predators_to_release(pests),
    pests,
    target: releases.target(user, db, bay.id),
  }
}

fn predators_to_release(pests: [PestProgress]) -> List<Int> {
  claim are_recommended(result, pests)

  var ids = List<Int>()
  for done, pest in pests {
    invariant are_recommended(ids, pests[..done])

    if pest.advice.status is :needs_release and not ids.has(pest.predator_id) {
      ids.push(pest.predator_id)
    }
  }

  ids
}

// ## What's claimed of each bay that's shown

spec fn follows_records(bay: BayProgress, db: State, max_weeks: Int, today: Date) -> Bool {
  statuses = bay.pests.map(pest => pest.advice.status)
  db.saved_bay(bay.id)?.name == bay.name
    and (every pest in bay.pests { pest.follows_records(db, bay.id, max_weeks, today) })
    and is_bay_status(bay.status, statuses)
    and is_most_urgent(bay.most_urgent, statuses)
    and are_recommended(bay.recommended, bay.pests)
    and bay.target.bay_id == bay.id
    and bay.target.last_release_id == db.saved_releases(bay.id).last()?.0
}

spec fn are_earlier(earlier: [Earlier], db: State, bay_id: Str, span: Span) -> Bool {
  earlier.size == db.saved_lists().pests.size and every id in 0..earlier.size {
    samples = db.saved_crop_samples(bay_id, id, :earlier)
    earlier[id].is_counted != samples.is_empty()
      and if span is :everything {
        are_pooled(earlier[id].weeks, samples, Int.max_value())
      } else {
        earlier[id].weeks.is_empty()
      }
  }
}

spec fn are_recommended(predator_ids: [Int], pests: [PestProgress]) -> Bool {
  predator_ids.all_distinct(id => id)
    and (every id in predator_ids {
      any pest in pests {
        pest.advice.status is :needs_release and pest.predator_id == id
      }
    })
    and every pest in pests {
      pest.advice.status is not :needs_release or predator_ids.has(pest.predator_id)
    }
}

// Beside each pest's own harms: an all-clear for a bay where some pest in use isn't beaten, and
// buying a predator whose last release there hasn't had its time.
spec fn avoids_harms(bay: BayProgress, db: State, today: Date) -> Bool {
  (every pest in bay.pests { pest.avoids_harms(db, bay.id, today) })
    and (every id in bay.recommended { not is_too_soon(db, bay.id, id, today) })
    and if bay.status.is_winning() {
      every id in 0..db.saved_lists().pests.size {
        db.saved_lists().pests[id].is_retired
          or any pest in bay.pests { pest.id == id and pest.advice.status.is_winning() }
      }
    }
}
