// How one pest is doing in one bay. pest_claims.stet says what the claims here mean.
part pest_claims, lemmas/pest_progress

import time { Date }
import server/backend { User }
import ../share/advice { Advice, advise }
import ../share/planting { Monday }
import ../share/limits { Limits }
import ../share/reports { Sample, tally }
import ./bays { ListedBay }
import ./records { Count, Release }
import ./state { State }
import ./totals { ends_over_ratio, has_unchecked_pests, in_crop, in_week, leaves_in }
import ./weeks { Trail }

// `trail` stops at `crop_began`. `release_days` is those of its own predator in any crop, oldest
// first.
pub data PestProgress {
  key id: Int,
  name: Text,
  predator_id: Int,
  predator: Text,
  limits: Limits,
  crop_began: Monday?,
  trail: Trail,
  release_days: List<Date>,
  advice: Advice,
}

// Returns the progress of each of these pests, in the same order.
pub fn of_pests(
  user: User,
  db: State,
  bay: ListedBay,
  pest_ids: [Int],
  max_weeks: Int,
  today: Date,
) -> List<PestProgress> {
  proved require max_weeks >= 1  // The latest counted week can warn.
  proved require bay.is_saved_in(db)
  proved require every id in pest_ids { 0 <= id < db.saved_lists().pests.size }
  claim identical(result.map(pest => pest.id), pest_ids)
  claim every pest in result { pest.follows_records(db, bay.id, max_weeks, today) }
  claim every pest in result { pest.avoids_harms(db, bay.id, today) }

  (releases, trails) =
    (db.releases_in(user, bay.id), weeks.trails(user, db, bay.id, :current, pest_ids, max_weeks))
  var found = List<PestProgress>()
  for i, trail in take trails {
    invariant identical(found.map(pest => pest.id), pest_ids[..i])
    invariant every pest in found {
      pest.follows_records(db, bay.id, max_weeks, today) and pest.avoids_harms(db, bay.id, today)
    }

    found.push(of_pest(user, db, bay, pest_ids[i], trail, releases, proof_only(max_weeks), today))
  }

  found
}

fn of_pest(
  user: User,
  db: State,
  bay: ListedBay,
  id: Int,
  take trail: Trail,
  releases: [(Text, Release)],
  max_weeks: ProofOnly<Int>,
  today: Date,
) -> PestProgress {
  proved require max_weeks >= 1 and 0 <= id < db.saved_lists().pests.size
  proved require bay.is_saved_in(db)
  proved require trail.is_of(
    db.saved_crop_samples(bay.id, id, :current),
    max_weeks,
    db.saved_settings().min_leaves,
  )
  proved require identical(releases, db.saved_releases(bay.id))
  claim result.id == id and result.follows_records(db, bay.id, max_weeks, today)
  claim result.avoids_harms(db, bay.id, today)

  lists = db.lists(user)
  (pest, limits) = (lists.pests[id], lists.limits_for(id, db.settings(user).min_leaves))
  (release_days, crop_began) = (days_of(releases, pest.predator_id), db.crop_began(user, bay.id))
  advised = advise(trail.full_weeks, trail.weeks.last(), release_days, limits, today)
  proof is_sound(trail, db.saved_samples(bay.id, id), crop_began, max_weeks, limits, today)
  is_retired = bay.is_retired or pest.is_retired
  PestProgress {
    id,
    name: pest.name,
    predator_id: pest.predator_id,
    predator: lists.predators[pest.predator_id].name,
    limits,
    crop_began,
    trail,
    release_days,
    advice: if is_retired { Advice { ..advised, status: :retired } } else { advised },
  }
}

fn days_of(releases: [(Text, Release)], predator_id: Int) -> List<Date> {
  claim are_release_days(result, releases, predator_id)
  claim every (_, release) in releases {
    release.predator_id != predator_id or result.has(release.day)
  }

  claim every day in result {
    any (_, release) in releases { release.predator_id == predator_id and release.day == day }
  }

  releases
    .filter(((_, release)) => release.predator_id == predator_id)
    .map(((_, release)) => release.day)
    .sorted()
}
