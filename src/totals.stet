// What it means for weeks to be pooled from saved counts. Only claims and proofs use this. A claim
// is only as right as these definitions, so read them before you trust one.
part lemmas/totals

import time { Date }
import ../share/planting { Crop, crop_of, Monday }
import ../share/limits { Ratio }
import ../share/pooling { adds_up, part_in, Week }
import ../share/reports { Sample, tally }
import ./records { Count }

// What was found of a pest and its predator, by just the counts that have that pest. The rest of
// this file goes by such samples.
pub spec fn samples_of(counts: [(Text, Count)], pest_id: Int, predator_id: Int) -> [Sample] {
  claim result.size <= counts.size

  counts
    .filter(((_, count)) => tally(count.report.pests, pest_id) is not none)
    .map(((_, count)) => Sample {
      day: count.report.day,
      leaves: count.report.leaves,
      pests: tally(count.report.pests, pest_id) else 0,
      predators: tally(count.report.predators, predator_id) else 0,
    })
}

pub spec fn dated_in(counts: [(Text, Count)], monday: Date) -> [(Text, Count)] {
  counts.filter(((_, count)) => count.monday() == monday)
}

pub spec fn in_week(samples: [Sample], monday: Date) -> [Sample] {
  samples.filter(sample => sample.monday() == monday)
}

pub spec fn in_crop(samples: [Sample], crop: Crop, began: Monday?) -> [Sample] {
  samples.filter(sample => crop_of(sample.day, began) == crop)
}

pub spec fn is_counted(samples: [Sample], monday: Date) -> Bool {
  any sample in samples { sample.monday() == monday }
}

// Whether these are the Mondays of the latest weeks that have counts, oldest first. A week is left
// out only if there are `max_weeks` later ones.
pub spec fn are_latest_weeks(mondays: [Date], samples: [Sample], max_weeks: Int) -> Bool {
  mondays.size <= max_weeks
    and mondays.strictly_sorted((a, b) => a < b)
    and (every monday in mondays { is_counted(samples, monday) })
    and every sample in samples {
      mondays.has(sample.monday())
        or (mondays.size == max_weeks and every monday in mondays { sample.monday() < monday })
    }
}

// Whether this is the day of the latest count, or none if there are no counts.
pub spec fn is_last_day(last: Date?, samples: [Sample]) -> Bool {
  day = last else return samples.is_empty()
  (any sample in samples { sample.day == day }) and every sample in samples { sample.day <= day }
}

// The same for the counts of one week, if there is one.
pub spec fn is_last_day_in(last: Date?, week: Week?, samples: [Sample]) -> Bool {
  monday = week?.monday else return last is none
  is_last_day(last, in_week(samples, monday))
}

// Whether a week has just the leaves and insects of these counts.
pub spec fn is_total(week: Week?, samples: [Sample]) -> Bool {
  (week?.leaves else 0) == samples.sum(sample => sample.leaves)
    and (week?.pests else 0) == samples.sum(sample => sample.pests)
    and (week?.predators else 0) == samples.sum(sample => sample.predators)
}

// Whether these are the latest weeks that have counts, each with all of its counts and no others.
pub spec fn are_pooled(weeks: [Week], samples: [Sample], max_weeks: Int) -> Bool {
  are_latest_weeks(weeks.map(week => week.monday), samples, max_weeks)
    and every week in weeks { is_total(week, in_week(samples, week.monday)) }
}

pub spec fn leaves_in(samples: [Sample], monday: Date) -> Int {
  in_week(samples, monday).sum(sample => sample.leaves)
}

// Whether these are the last two full weeks, or as many as there are, oldest first.
pub spec fn are_last_full(weeks: [Week], samples: [Sample], min_leaves: Int) -> Bool {
  weeks.size <= 2
    and (if weeks is [earlier, later] { earlier.monday < later.monday })
    and (every week in weeks {
      week.leaves >= min_leaves and is_total(week, in_week(samples, week.monday))
    })
    and every monday: Date {
      leaves_in(samples, monday) < min_leaves
        or (any week in weeks { week.monday == monday })
        or (weeks is [earlier, _] and monday < earlier.monday)
    }
}

// Whether the latest week that has counts, however few, has too many pests per predator.
pub spec fn ends_over_ratio(samples: [Sample], ratio: Ratio) -> Bool {
  any sample in samples { is_last_over(sample, samples, ratio) }
}

spec fn is_last_over(sample: Sample, samples: [Sample], ratio: Ratio) -> Bool {
  week = in_week(samples, sample.monday())
  (every other in samples { other.monday() <= sample.monday() })
    and week.sum(it => it.pests) * 10 > week.sum(it => it.predators) * ratio.units
}

pub spec fn has_unchecked_pests(samples: [Sample]) -> Bool {
  any sample in samples { is_unchecked(sample, samples) }
}

// Whether this count found a pest in the last counted week, when nobody found a predator.
spec fn is_unchecked(sample: Sample, samples: [Sample]) -> Bool {
  sample.pests > 0 and every other in samples {
    other.monday() < sample.monday() or (other.monday() == sample.monday() and other.predators == 0)
  }
}
