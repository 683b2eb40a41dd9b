// What it means for weeks to be pooled from saved counts. Only claims and proofs use this.
import time { Date }
import ../share/planting { Crop, crop_of, Monday }
import ../share/limits { Ratio }
import ../share/pooling { adds_up, part_in, Week }
import ../share/reports { Sample, tally }
import ./records { Count }

// What was found of a pest and its predator, by just the counts that have that pest. The rest of
// this file goes by such samples.
pub spec fn samples_of(counts: [(Text, Count)], pest_id: Int, predator_id: Int) -> [Sample] {
  claim result.size <= counts.size

  counts
    .filter(((_, count)) => tally(count.report.pests, pest_id) is not none)
    .map(((_, count)) => Sample {
      day: count.report.day,
      leaves: count.report.leaves,
      pests: tally(count.report.pests, pest_id) else 0,
      predators: tally(count.report.predators, predator_id) else 0,
    })
}

pub spec fn dated_in(counts: [(Text, Count)], monday: Date) -> [(Text, Count)] {
  counts.filter(((_, count)) => count.monday() == monday)
}

pub spec fn in_week(samples: [Sample], monday: Date) -> [Sample] {
  samples.filter(sample => sample.monday() == monday)
}

pub spec fn in_crop(samples: [Sample], crop: Crop, began: Monday?) -> [Sample] {
  samples.filter(sample => crop_of(sample.day, began) == crop)
}

pub spec fn is_counted(samples: [Sample], monday: Date) -> Bool {
  any sample in samples { sample.monday() == monday }
}

// Whether these are the Mondays of the latest weeks that have counts, oldest first. A week is left
// out only if there are `max_weeks` later ones.
pub spec fn are_latest_weeks(mondays: [Date], samples: [Sample], max_weeks: Int) -> Bool {
  mondays.size <= max_weeks
    and mondays.strictly_sorted((a, b) => a < b)
    and (every monday in mondays { is_counted(samples, monday) })
    and every sample in samples {
      mondays.has(sample.monday())
        or (mondays.size == max_weeks and every monday in mondays { sample.monday() < monday })
    }
}

// Whether this is the day of the latest count, or none if there are no counts.
pub spec fn is_last_day(last: Date?, samples: [Sample]) -> Bool {
  day = last else return samples.is_empty()
  (any sample in samples { sample.day == day }) and every sample in samples { sample.day <= day }
}

// The same for the counts of one week, if there is one.
pub spec fn is_last_day_in(last: Date?, week: Week?, samples: [Sample]) -> Bool {
  monday = week?.monday else return last is none
  is_last_day(last, in_week(samples, monday))
}

// Whether a week has just the leaves and insects of these counts.
pub spec fn is_total(week: Week?, samples: [Sample]) -> Bool {
  (week?.leaves else 0) == samples.sum(sample => sample.leaves)
    and (week?.pests else 0) == samples.sum(sample => sample.pests)
    and (week?.predators else 0) == samples.sum(sample => sample.predators)
}

// Whether these are the latest weeks that have counts, each with all of its counts and no others.
pub spec fn are_pooled(weeks: [Week], samples: [Sample], max_weeks: Int) -> Bool {
  are_latest_weeks(weeks.map(week => week.monday), samples, max_weeks)
    and every week in weeks { is_total(week, in_week(samples, week.monday)) }
}

pub spec fn leaves_in(samples: [Sample], monday: Date) -> Int {
  in_week(samples, monday).sum(sample => sample.leaves)
}

// Whether these are the last two full weeks, or as many as there are, oldest first.
pub spec fn are_last_full(weeks: [Week], samples: [Sample], min_leaves: Int) -> Bool {
  weeks.size <= 2
    and (if weeks is [earlier, later] { earlier.monday < later.monday })
    and (every week in weeks {
      week.leaves >= min_leaves and is_total(week, in_week(samples, week.monday))
    })
    and every monday: Date {
      leaves_in(samples, monday) < min_leaves
        or (any week in weeks { week.monday == monday })
        or (weeks is [earlier, _] and monday < earlier.monday)
    }
}

// Whether the latest week that has counts, however few, has too many pests per predator.
pub spec fn ends_over_ratio(samples: [Sample], ratio: Ratio) -> Bool {
  any sample in samples { is_last_over(sample, samples, ratio) }
}

spec fn is_last_over(sample: Sample, samples: [Sample], ratio: Ratio) -> Bool {
  week = in_week(samples, sample.monday())
  (every other in samples { other.monday() <= sample.monday() })
    and week.sum(it => it.pests) * 10 > week.sum(it => it.predators) * ratio.units
}

pub spec fn has_unchecked_pests(samples: [Sample]) -> Bool {
  any sample in samples { is_unchecked(sample, samples) }
}

// Whether this count found a pest in the last counted week, when nobody found a predator.
spec fn is_unchecked(sample: Sample, samples: [Sample]) -> Bool {
  sample.pests > 0 and every other in samples {
    other.monday() < sample.monday() or (other.monday() == sample.monday() and other.predators == 0)
  }
}

// ## Lemmas

// Carries what `pool` claims about a week over to `is_total`.
pub proof fn totals_samples(week: Week?, monday: Date, samples: [Sample]) {
  require adds_up(week, monday, samples)
  claim is_total(week, in_week(samples, monday))

  // There's one sum for each of a week's figures.
  sums_week(samples, monday, sample => sample.leaves)
  sums_week(samples, monday, sample => sample.pests)
  sums_week(samples, monday, sample => sample.predators)
}

proof fn sums_week(samples: [Sample], monday: Date, amount: fn(Sample) -> Int) {
  claim samples.sum(sample => part_in(monday, sample, amount(sample)))
    == in_week(samples, monday).sum(sample => amount(sample))

  if samples.size > 0 { sums_week(samples[..samples.size - 1], monday, amount) }
}

// The samples of a week's counts are that week's samples.
pub proof fn samples_by_week(
  counts: [(Text, Count)],
  monday: Date,
  pest_id: Int,
  predator_id: Int,
) {
  claim identical(
    samples_of(dated_in(counts, monday), pest_id, predator_id),
    in_week(samples_of(counts, pest_id, predator_id), monday),
  )

  if counts.size > 0 {
    samples_by_week(counts[..counts.size - 1], monday, pest_id, predator_id)
  }
}

// No week is split between crops.
pub proof fn splits_no_week(samples: [Sample], monday: Date, crop: Crop, began: Monday?) {
  spec week = in_week(in_crop(samples, crop, began), monday)
  claim if crop_of(monday, began) == crop {
    identical(week, in_week(samples, monday))
  } else {
    week.is_empty()
  }

  if samples.size > 0 {
    splits_no_week(samples[..samples.size - 1], monday, crop, began)
    goes_by_week(samples[samples.size - 1].day, began)
  }
}

pub proof fn goes_by_week(day: Date, began: Monday?) {
  claim crop_of(day.monday(), began) == crop_of(day, began)
}

// If the current crop has any samples, it has those of the last counted week.
proof fn ends_in_crop(samples: [Sample], began: Monday?, last: Sample) {
  spec current = in_crop(samples, :current, began)

  require not current.is_empty() and samples.has(last)
  require every other in samples { other.monday() <= last.monday() }

  claim current.has(last)
    and identical(in_week(current, last.monday()), in_week(samples, last.monday()))

  prove samples.has(current[0])
  goes_by_week(current[0].day, began)
  goes_by_week(last.day, began)
  splits_no_week(samples, last.monday(), :current, began)
}

// So a bay that ends badly has a current crop that does.
pub proof fn bad_ending_is_in_crop(samples: [Sample], began: Monday?, ratio: Ratio) {
  spec current = in_crop(samples, :current, began)

  require not current.is_empty()

  claim if has_unchecked_pests(samples) { has_unchecked_pests(current) }
  claim if ends_over_ratio(samples, ratio) { ends_over_ratio(current, ratio) }

  prove every sample in current { samples.has(sample) }
  if samples.first_where(sample => is_unchecked(sample, samples)) is some(last) {
    ends_in_crop(samples, began, last)
    prove is_unchecked(last, current)
  }

  if samples.first_where(sample => is_last_over(sample, samples, ratio)) is some(last) {
    ends_in_crop(samples, began, last)
    prove is_last_over(last, current, ratio)
  }
}

// A count from before the current crop gives no sample of it.
pub proof fn ignores_earlier(
  counts: [(Text, Count)],
  id: Text,
  began: Monday?,
  pest_id: Int,
  predator_id: Int,
) {
  require every row in counts { row.0 != id or crop_of(row.1.report.day, began) is :earlier }
  claim identical(
    in_crop(samples_of(counts.filter(row => row.0 != id), pest_id, predator_id), :current, began),
    in_crop(samples_of(counts, pest_id, predator_id), :current, began),
  )

  if counts.size > 0 {
    ignores_earlier(counts[..counts.size - 1], id, began, pest_id, predator_id)
  }
}

// The latest sample of all is in the latest week.
pub proof fn ends_in_last_week(last: Date?, weeks: [Week], samples: [Sample], max_weeks: Int) {
  require max_weeks >= 1,
    are_pooled(weeks, samples, max_weeks),
    is_last_day_in(last, weeks.last(), samples)
  claim is_last_day(last, samples)

  mondays = weeks.map(week => week.monday)
  if weeks.size > 0 {
    monday = mondays[weeks.size - 1]
    prove is_counted(samples, monday)
    prove every sample in samples { sample.monday() <= monday }
    prove every sample in samples { in_week(samples, monday).has(sample) or sample.day < monday }
    prove last is some(day) and day >= monday
  }
}

// Pests that nothing was eating show up as such in the last pooled week.
pub proof fn shows_unchecked_pests(latest: [Week], samples: [Sample], max_weeks: Int) {
  require max_weeks >= 1, are_pooled(latest, samples, max_weeks)
  claim if has_unchecked_pests(samples) {
    latest.last() is some(week) and week.pests > 0 and week.predators == 0
  }

  if samples.first_where(sample => is_unchecked(sample, samples)) is some(sample) {
    mondays = latest.map(week => week.monday)
    prove latest.size > 0
    week = latest[latest.size - 1]
    prove is_counted(samples, mondays[latest.size - 1])
    prove week.monday <= sample.monday()
    prove week.monday == sample.monday()
    prove in_week(samples, week.monday).has(sample)
    prove every other in in_week(samples, week.monday) { other.predators == 0 }
    prove week.predators == 0
  }
}

// Leaving out one count adds no leaves to its own week, and changes no other week.
pub proof fn leaves_out(
  counts: [(Text, Count)],
  id: Text,
  monday: Date,
  pest_id: Int,
  predator_id: Int,
) {
  spec (all, others) = (
    samples_of(counts, pest_id, predator_id),
    samples_of(counts.filter(row => row.0 != id), pest_id, predator_id),
  )
  claim leaves_in(others, monday) <= leaves_in(all, monday)
  claim (any row in counts { row.0 == id and row.1.monday() == monday })
    or identical(in_week(others, monday), in_week(all, monday))

  if counts.size > 0 {
    leaves_out(counts[..counts.size - 1], id, monday, pest_id, predator_id)
  }
}

// The last two full weeks are the same for samples that differ only in weeks that are thin in both.
pub proof fn ignores_thin_weeks(
  without: [Week],
  with_it: [Week],
  others: [Sample],
  all: [Sample],
  min_leaves: Int,
) {
  require are_last_full(without, others, min_leaves), are_last_full(with_it, all, min_leaves)
  require every monday: Date {
    identical(in_week(others, monday), in_week(all, monday))
      or leaves_in(others, monday) <= leaves_in(all, monday) < min_leaves
  }

  claim identical(without, with_it)

  prove every week in without {
    leaves_in(all, week.monday) >= min_leaves and is_total(week, in_week(all, week.monday))
  }

  prove every week in with_it { leaves_in(others, week.monday) >= min_leaves }
  prove without.size == with_it.size
  prove every i in 0..without.size { without[i].monday == with_it[i].monday }
}

// A pest that has a full week has a latest week.
pub proof fn full_week_implies_latest_week(
  full: [Week],
  latest: [Week],
  samples: [Sample],
  min_leaves: Int,
  max_weeks: Int,
) {
  require max_weeks >= 1,
    are_last_full(full, samples, min_leaves),
    are_pooled(latest, samples, max_weeks)
  claim full.is_empty() or not latest.is_empty()

  if full.size > 0 {
    prove in_week(samples, full[0].monday).size > 0
    prove samples.size > 0
    prove is_counted(samples, samples[0].monday())
  }
}

// There's a pooled week exactly if there's a sample.
pub proof fn has_weeks_exactly_if_counted(latest: [Week], samples: [Sample], max_weeks: Int) {
  require max_weeks >= 1, are_pooled(latest, samples, max_weeks)
  claim latest.is_empty() == samples.is_empty()

  if latest.size > 0 {
    prove is_counted(samples, latest.map(week => week.monday)[0])
  }

  if samples.size > 0 { prove samples.has(samples[0]) }
}

// A week that's pooled from the current crop has a count that's dated in it, and lacks no leaves.
pub proof fn is_from_crop(week: Week, samples: [Sample], began: Monday?) {
  require is_total(week, in_week(in_crop(samples, :current, began), week.monday))
  claim crop_of(week.monday, began) is :current and leaves_in(samples, week.monday) == week.leaves
  claim any sample in samples {
    sample.monday() == week.monday and crop_of(sample.day, began) is :current
  }

  splits_no_week(samples, week.monday, :current, began)
  found = in_week(samples, week.monday)
  prove found.size > 0 and samples.has(found[0]) and found[0].monday() == week.monday
  goes_by_week(found[0].day, began)
}

// A count that leaves a pest blank gives no sample of it.
pub proof fn ignores_blank(counts: [(Text, Count)], id: Text, pest_id: Int, predator_id: Int) {
  require every row in counts { row.0 != id or tally(row.1.report.pests, pest_id) is none }
  claim identical(
    samples_of(counts.filter(row => row.0 != id), pest_id, predator_id),
    samples_of(counts, pest_id, predator_id),
  )

  if counts.size > 0 {
    ignores_blank(counts[..counts.size - 1], id, pest_id, predator_id)
  }
}

// The samples settle what the latest weeks are.
pub proof fn pools_one_way(these: [Week], those: [Week], samples: [Sample], max_weeks: Int) {
  require are_pooled(these, samples, max_weeks), are_pooled(those, samples, max_weeks)
  claim identical(these, those)

  (mondays, others) = (these.map(week => week.monday), those.map(week => week.monday))
  last_mondays_agree(mondays, others, samples, max_weeks, min(mondays.size, others.size))
  prove mondays.size == others.size
  prove every i in 0..these.size { these[i].monday == those[i].monday }
}

// Two lists of the latest weeks agree on their last `size` Mondays.
proof fn last_mondays_agree(these: [Date], those: [Date], samples: [Sample], max_weeks: Int, size: Int) {
  require are_latest_weeks(these, samples, max_weeks), are_latest_weeks(those, samples, max_weeks)
  require 0 <= size <= these.size and size <= those.size
  claim every back in 1..=size { these[these.size - back] == those[those.size - back] }

  if size > 0 {
    last_mondays_agree(these, those, samples, max_weeks, size - 1)
    (this, that) = (these[these.size - size], those[those.size - size])
    prove is_counted(samples, this) and is_counted(samples, that)
    prove this <= that
    prove that <= this
  }
}
