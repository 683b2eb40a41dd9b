// Decides how a bay is doing, and whether it needs a release. It compares whole numbers, so no
// rounding can tip a bay over a line.
import time { Date }
import ./limits { Limits, Ratio, WaitingDays }
import ./pooling { Week }

// How pests per leaf have moved. That's unknown until two weeks have been counted.
pub type Trend = unknown | rising | level | falling

// These are in order of urgency. `advise` is for a bay that's in use, so never gives the last.
pub type Status = needs_release | waiting | watch | turning | under_control | uncounted | retired

// Whether the overview's headline counts the bay for the good bugs.
pub fn Status.is_winning(self) -> Bool { self is :turning | :under_control }

// `days_to_wait` counts today, and is 0 outside a waiting period.
pub data Advice { status: Status, trend: Trend, exceeds_ratio: Bool, days_to_wait: Int }

// `weeks` is oldest first, as `pool` gives it, and `releases` may be in any order.
pub fn advise(weeks: [Week], releases: [Date], limits: Limits, today: Date) -> Advice {
  spec has_risen =
    weeks is [.., earlier, latest] and latest.pests * earlier.leaves > earlier.pests * latest.leaves
  spec has_fallen =
    weeks is [.., earlier, latest] and latest.pests * earlier.leaves < earlier.pests * latest.leaves
  spec is_over = weeks.last() is some(latest)
    and latest.pests * 10 > latest.predators * limits.pests_per_predator.units

  // The reasons. The wait is the fewest days until every release is a waiting period old.
  claim (result.trend is :rising) == has_risen and (result.trend is :falling) == has_fallen
  claim (result.trend is :unknown) == (weeks.size < 2)
  claim result.exceeds_ratio == is_over
  claim result.days_to_wait >= 0 and is_clear_in(result.days_to_wait, releases, limits, today)
  claim result.days_to_wait == 0
    or not is_clear_in(result.days_to_wait - 1, releases, limits, today)

  // No two of these can be true at once, so they settle the status.
  claim match result.status {
    :needs_release => has_risen and is_over and is_clear_in(0, releases, limits, today)
    :waiting => has_risen and is_over and not is_clear_in(0, releases, limits, today)
    :watch => has_risen != is_over
    :turning => has_fallen and not is_over
    :under_control => not (weeks.is_empty() or has_risen or has_fallen or is_over)
    :uncounted => weeks.is_empty()
    :retired => false
  }

  claim if not (weeks.is_empty() or has_risen or is_over) { result.status.is_winning() }

  // The rest are the harms: paying for predators with nothing to eat, and a false all-clear.
  claim if weeks.last()?.pests == 0 { result.status is not :needs_release }
  claim if result.status.is_winning() { not (weeks.is_empty() or has_risen or is_over) }
  claim if weeks.last() is some(latest) and latest.pests > 0 and latest.predators == 0 {
    result.exceeds_ratio and result.status is :needs_release | :waiting | :watch
  }

  trend = trend_of(weeks)
  exceeds_ratio = weeks.last() is some(week) and exceeds(week, limits.pests_per_predator)
  days_to_wait = days_left(releases, limits.waiting_days, today)
  status: Status = if weeks.is_empty() {
    :uncounted
  } else {
    status_of(trend, exceeds_ratio, days_to_wait > 0)
  }

  Advice { status, trend, exceeds_ratio, days_to_wait }
}

// Whether every release will be at least a waiting period old, this many days from today.
spec fn is_clear_in(days: Int, releases: [Date], limits: Limits, today: Date) -> Bool {
  every day in releases { time.days_between(day, today) + days >= limits.waiting_days }
}

table status_of(trend: Trend, exceeds_ratio: Bool, is_waiting: Bool) -> Status {
  :rising  | true  | false => :needs_release
  :rising  | true  | true  => :waiting
  :rising  | false | _     => :watch
  _        | true  | _     => :watch
  :falling | false | _     => :turning
  _        | false | _     => :under_control
}

// Whether a week has more pests per predator than is acceptable.
pub fn exceeds(week: Week, ratio: Ratio) -> Bool {
  claim result == (week.pests * 10 > week.predators * ratio.units)
  claim if week.predators == 0 { result == (week.pests > 0) }

  i128(week.pests) * 10 > i128(week.predators) * ratio.units
}

fn trend_of(weeks: [Week]) -> Trend {
  [.., earlier, latest] = weeks else return :unknown

  // Each side is a week's pests per leaf, multiplied by the leaves of both weeks.
  (now, then) = (i128(latest.pests) * earlier.leaves, i128(earlier.pests) * latest.leaves)
  if now > then { :rising } else if now < then { :falling } else { :level }
}

fn days_left(releases: [Date], waiting_days: WaitingDays, today: Date) -> Int {
  days_since = releases.map(day => time.days_between(day, today)).min() else return 0
  max(0, waiting_days - days_since)
}
