// Pools a pest's samples into weeks. Insects and leaves are added up separately and only divided
// for show, so each sample weighs as much as the leaves that were examined for it.
import time { Date }
import ./limits { MinLeaves }
import ./reports { Sample }

// All that was found of one pest and its predator in one bay, from a Monday to the next Sunday.
pub data Week { key monday: Date, leaves: Int, pests: Int, predators: Int }
  where leaves >= 1 and pests >= 0 and predators >= 0

pub fn Week.pests_per_leaf(self) -> F64 { F64(@pests) / F64(@leaves) }
pub fn Week.predators_per_leaf(self) -> F64 { F64(@predators) / F64(@leaves) }

// A week that isn't full is thin, and has too few leaves to go by.
pub fn Week.is_full(self, min_leaves: MinLeaves) -> Bool { @leaves >= min_leaves }

// Returns each week that has a sample, oldest first. The samples may be in any order.
pub fn pool(samples: [Sample]) -> List<Week> {
  claim every week in result { adds_up(week, week.monday, samples) }
  claim every sample in samples {
    any week in result { week.monday == sample.day.monday() }
  }

  claim every week in result {
    any sample in samples { week.monday == sample.day.monday() }
  }

  claim every i in 1..result.size { result[i - 1].monday < result[i].monday }

  var weeks = Map<Date, Week>()
  for done, sample in samples {
    invariant every key, week in weeks { week.monday == key }
    invariant every key: Date { adds_up(weeks.get(key), key, samples[..done]) }
    invariant every earlier in samples[..done] { weeks.has(earlier.day.monday()) }

    monday = sample.day.monday()
    weeks[monday] = with_sample(weeks.get(monday), sample)
  }

  weeks.values().sorted_by(week => week.monday)
}

fn with_sample(so_far: Week?, sample: Sample) -> Week {
  Week {
    monday: sample.day.monday(),
    leaves: (so_far?.leaves else 0) + sample.leaves,
    pests: (so_far?.pests else 0) + sample.pests,
    predators: (so_far?.predators else 0) + sample.predators,
  }
}

// Whether a week has just the leaves and insects of the samples that fall in it.
pub spec fn adds_up(week: Week?, monday: Date, samples: [Sample]) -> Bool {
  (week?.leaves else 0) == samples.sum(sample => part_in(monday, sample, sample.leaves))
    and (week?.pests else 0) == samples.sum(sample => part_in(monday, sample, sample.pests))
    and (week?.predators else 0) == samples.sum(sample => part_in(monday, sample, sample.predators))
}

pub spec fn part_in(monday: Date, sample: Sample, amount: Int) -> Int {
  if sample.day.monday() == monday { amount } else { 0 }
}
