// What follows from the definitions in ../totals.stet.
part of totals

// Carries what `pool` claims about a week over to `is_total`.
pub proof fn totals_samples(week: Week?, monday: Date, samples: [Sample]) {
  require adds_up(week, monday, samples)
  claim is_total(week, in_week(samples, monday))

  // There's one sum for each of a week's figures.
  sums_week(samples, monday, sample => sample.leaves)
  sums_week(samples, monday, sample => sample.pests)
  sums_week(samples, monday, sample => sample.predators)
}

proof fn sums_week(samples: [Sample], monday: Date, amount: fn(Sample) -> Int) {
  claim samples.sum(sample => part_in(monday, sample, amount(sample)))
    == in_week(samples, monday).sum(sample => amount(sample))

  if samples.size > 0 { sums_week(samples[..samples.size - 1], monday, amount) }
}

// The samples of a week's counts are that week's samples.
pub proof fn samples_by_week(
  counts: [(Text, Count)],
  monday: Date,
  pest_id: Int,
  predator_id: Int,
) {
  claim identical(
    samples_of(dated_in(counts, monday), pest_id, predator_id),
    in_week(samples_of(counts, pest_id, predator_id), monday),
  )

  if counts.size > 0 {
    samples_by_week(counts[..counts.size - 1], monday, pest_id, predator_id)
  }
}

// No week is split between crops.
pub proof fn splits_no_week(samples: [Sample], monday: Date, crop: Crop, began: Monday?) {
  spec week = in_week(in_crop(samples, crop, began), monday)
  claim if crop_of(monday, began) == crop {
    identical(week, in_week(samples, monday))
  } else {
    week.is_empty()
  }

  if samples.size > 0 {
    splits_no_week(samples[..samples.size - 1], monday, crop, began)
    goes_by_week(samples[samples.size - 1].day, began)
  }
}

pub proof fn goes_by_week(day: Date, began: Monday?) {
  claim crop_of(day.monday(), began) == crop_of(day, began)
}

// If the current crop has any samples, it has those of the last counted week.
proof fn ends_in_crop(samples: [Sample], began: Monday?, last: Sample) {
  spec current = in_crop(samples, :current, began)

  require not current.is_empty() and samples.has(last)
  require every other in samples { other.monday() <= last.monday() }

  claim current.has(last)
    and identical(in_week(current, last.monday()), in_week(samples, last.monday()))

  prove samples.has(current[0])
  goes_by_week(current[0].day, began)
  goes_by_week(last.day, began)
  splits_no_week(samples, last.monday(), :current, began)
}

// So a bay that ends badly has a current crop that does.
pub proof fn bad_ending_is_in_crop(samples: [Sample], began: Monday?, ratio: Ratio) {
  spec current = in_crop(samples, :current, began)

  require not current.is_empty()

  claim if has_unchecked_pests(samples) { has_unchecked_pests(current) }
  claim if ends_over_ratio(samples, ratio) { ends_over_ratio(current, ratio) }

  prove every sample in current { samples.has(sample) }
  if samples.first_where(sample => is_unchecked(sample, samples)) is some(last) {
    ends_in_crop(samples, began, last)
    prove is_unchecked(last, current)
  }

  if samples.first_where(sample => is_last_over(sample, samples, ratio)) is some(last) {
    ends_in_crop(samples, began, last)
    prove is_last_over(last, current, ratio)
  }
}

// A count from before the current crop gives no sample of it.
pub proof fn ignores_earlier(
  counts: [(Text, Count)],
  id: Text,
  began: Monday?,
  pest_id: Int,
  predator_id: Int,
) {
  require every row in counts { row.0 != id or crop_of(row.1.report.day, began) is :earlier }
  claim identical(
    in_crop(samples_of(counts.filter(row => row.0 != id), pest_id, predator_id), :current, began),
    in_crop(samples_of(counts, pest_id, predator_id), :current, began),
  )

  if counts.size > 0 {
    ignores_earlier(counts[..counts.size - 1], id, began, pest_id, predator_id)
  }
}

// The latest sample of all is in the latest week.
pub proof fn ends_in_last_week(last: Date?, weeks: [Week], samples: [Sample], max_weeks: Int) {
  require max_weeks >= 1,
    are_pooled(weeks, samples, max_weeks),
    is_last_day_in(last, weeks.last(), samples)
  claim is_last_day(last, samples)

  mondays = weeks.map(week => week.monday)
  if weeks.size > 0 {
    monday = mondays[weeks.size - 1]
    prove is_counted(samples, monday)
    prove every sample in samples { sample.monday() <= monday }
    prove every sample in samples { in_week(samples, monday).has(sample) or sample.day < monday }
    prove last is some(day) and day >= monday
  }
}

// Pests that nothing was eating show up as such in the last pooled week.
pub proof fn shows_unchecked_pests(latest: [Week], samples: [Sample], max_weeks: Int) {
  require max_weeks >= 1, are_pooled(latest, samples, max_weeks)
  claim if has_unchecked_pests(samples) {
    latest.last() is some(week) and week.pests > 0 and week.predators == 0
  }

  if samples.first_where(sample => is_unchecked(sample, samples)) is some(sample) {
    mondays = latest.map(week => week.monday)
    prove latest.size > 0
    week = latest[latest.size - 1]
    prove is_counted(samples, mondays[latest.size - 1])
    prove week.monday <= sample.monday()
    prove week.monday == sample.monday()
    prove in_week(samples, week.monday).has(sample)
    prove every other in in_week(samples, week.monday) { other.predators == 0 }
    prove week.predators == 0
  }
}

// Leaving out one count adds no leaves to its own week, and changes no other week.
pub proof fn leaves_out(
  counts: [(Text, Count)],
  id: Text,
  monday: Date,
  pest_id: Int,
  predator_id: Int,
) {
  spec (all, others) = (
    samples_of(counts, pest_id, predator_id),
    samples_of(counts.filter(row => row.0 != id), pest_id, predator_id),
  )
  claim leaves_in(others, monday) <= leaves_in(all, monday)
  claim (any row in counts { row.0 == id and row.1.monday() == monday })
    or identical(in_week(others, monday), in_week(all, monday))

  if counts.size > 0 {
    leaves_out(counts[..counts.size - 1], id, monday, pest_id, predator_id)
  }
}

// The last two full weeks are the same for samples that differ only in weeks that are thin in both.
pub proof fn ignores_thin_weeks(
  without: [Week],
  with_it: [Week],
  others: [Sample],
  all: [Sample],
  min_leaves: Int,
) {
  require are_last_full(without, others, min_leaves), are_last_full(with_it, all, min_leaves)
  require every monday: Date {
    identical(in_week(others, monday), in_week(all, monday))
      or leaves_in(others, monday) <= leaves_in(all, monday) < min_leaves
  }

  claim identical(without, with_it)

  prove every week in without {
    leaves_in(all, week.monday) >= min_leaves and is_total(week, in_week(all, week.monday))
  }

  prove every week in with_it { leaves_in(others, week.monday) >= min_leaves }
  prove without.size == with_it.size
  prove every i in 0..without.size { without[i].monday == with_it[i].monday }
}

// A pest that has a full week has a latest week.
pub proof fn full_week_implies_latest_week(
  full: [Week],
  latest: [Week],
  samples: [Sample],
  min_leaves: Int,
  max_weeks: Int,
) {
  require max_weeks >= 1,
    are_last_full(full, samples, min_leaves),
    are_pooled(latest, samples, max_weeks)
  claim full.is_empty() or not latest.is_empty()

  if full.size > 0 {
    prove in_week(samples, full[0].monday).size > 0
    prove samples.size > 0
    prove is_counted(samples, samples[0].monday())
  }
}

// There's a pooled week exactly if there's a sample.
pub proof fn has_weeks_exactly_if_counted(latest: [Week], samples: [Sample], max_weeks: Int) {
  require max_weeks >= 1, are_pooled(latest, samples, max_weeks)
  claim latest.is_empty() == samples.is_empty()

  if latest.size > 0 {
    prove is_counted(samples, latest.map(week => week.monday)[0])
  }

  if samples.size > 0 { prove samples.has(samples[0]) }
}

// A week that's pooled from the current crop has a count that's dated in it, and lacks no leaves.
pub proof fn is_from_crop(week: Week, samples: [Sample], began: Monday?) {
  require is_total(week, in_week(in_crop(samples, :current, began), week.monday))
  claim crop_of(week.monday, began) is :current and leaves_in(samples, week.monday) == week.leaves
  claim any sample in samples {
    sample.monday() == week.monday and crop_of(sample.day, began) is :current
  }

  splits_no_week(samples, week.monday, :current, began)
  found = in_week(samples, week.monday)
  prove found.size > 0 and samples.has(found[0]) and found[0].monday() == week.monday
  goes_by_week(found[0].day, began)
}

// A count that leaves a pest blank gives no sample of it.
pub proof fn ignores_blank(counts: [(Text, Count)], id: Text, pest_id: Int, predator_id: Int) {
  require every row in counts { row.0 != id or tally(row.1.report.pests, pest_id) is none }
  claim identical(
    samples_of(counts.filter(row => row.0 != id), pest_id, predator_id),
    samples_of(counts, pest_id, predator_id),
  )

  if counts.size > 0 {
    ignores_blank(counts[..counts.size - 1], id, pest_id, predator_id)
  }
}

// The samples settle what the latest weeks are.
pub proof fn pools_one_way(these: [Week], those: [Week], samples: [Sample], max_weeks: Int) {
  require are_pooled(these, samples, max_weeks), are_pooled(those, samples, max_weeks)
  claim identical(these, those)

  (mondays, others) = (these.map(week => week.monday), those.map(week => week.monday))
  last_mondays_agree(mondays, others, samples, max_weeks, min(mondays.size, others.size))
  prove mondays.size == others.size
  prove every i in 0..these.size { these[i].monday == those[i].monday }
}

// Two lists of the latest weeks agree on their last `size` Mondays.
proof fn last_mondays_agree(
  these: [Date],
  those: [Date],
  samples: [Sample],
  max_weeks: Int,
  size: Int,
) {
  require are_latest_weeks(these, samples, max_weeks), are_latest_weeks(those, samples, max_weeks)
  require 0 <= size <= these.size and size <= those.size
  claim every back in 1..=size { these[these.size - back] == those[those.size - back] }

  if size > 0 {
    last_mondays_agree(these, those, samples, max_weeks, size - 1)
    (this, that) = (these[these.size - size], those[those.size - size])
    prove is_counted(samples, this) and is_counted(samples, that)
    prove this <= that
    prove that <= this
  }
}
