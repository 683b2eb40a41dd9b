// Decides how each pest is doing in a bay, and whether it needs a release. It compares whole
// numbers, so no rounding can tip a bay over a line.
import time { Date }
import ./limits { Limits, Ratio, WaitingDays }
import ./pooling { Week }

// How pests per leaf have moved. That's unknown until two weeks are full.
pub type Trend = unknown | rising | level | falling

// These are in order of urgency. `advise` is for a pest and a bay in use, so never gives the last.
pub type Status =
  | needs_release
  | waiting
  | watch
  | needs_count
  | turning
  | under_control
  | uncounted
  | retired

// Whether the overview's headline counts the bay for the good bugs.
pub fn Status.is_winning(self) -> Bool { self is :turning | :under_control }

// `days_to_wait` counts today, and is 0 outside a waiting period.
pub data Advice { status: Status, trend: Trend, exceeds_ratio: Bool, days_to_wait: Int }

// `full` ends with the pest's last two full weeks, if it has that many, oldest first. `latest` is
// its latest counted week, whether full or thin, and its predator's `releases` may be in any order.
// The weeks are the current crop's, but the releases are from any, since a wait outlasts its crop.
pub fn advise(
  full: [Week],
  latest: Week?,
  releases: [Date],
  limits: Limits,
  today: Date,
) -> Advice {
  spec has_risen =
    full is [.., earlier, later] and later.pests * earlier.leaves > earlier.pests * later.leaves
  spec has_fallen =
    full is [.., earlier, later] and later.pests * earlier.leaves < earlier.pests * later.leaves
  spec is_over =
    full.last() is some(week) and week.pests * 10 > week.predators * limits.pests_per_predator.units
  spec is_warned =
    latest is some(week) and week.pests * 10 > week.predators * limits.pests_per_predator.units
  spec is_calm = latest is not none and not (has_risen or is_over or is_warned)
  spec is_recent = full.last() is some(week) and time.days_between(week.monday, today.monday()) <= 7

  // The reasons. The wait is the fewest days until every release is a waiting period old.
  claim (result.trend is :rising) == has_risen and (result.trend is :falling) == has_fallen
  claim (result.trend is :unknown) == (full.size < 2)
  claim result.exceeds_ratio == is_over
  claim result.days_to_wait >= 0 and is_clear_in(result.days_to_wait, releases, limits, today)
  claim result.days_to_wait == 0
    or not is_clear_in(result.days_to_wait - 1, releases, limits, today)

  // Once a pest has counts, no two of these can be true at once, so they settle the status.
  claim (result.status is :uncounted) == (latest is none)
  claim match result.status {
    :needs_release => has_risen and is_over and is_clear_in(0, releases, limits, today)
    :waiting => has_risen and is_over and not is_clear_in(0, releases, limits, today)
    :watch => (has_risen or is_over or is_warned) and not (has_risen and is_over)
    :needs_count => is_calm and not is_recent
    :turning => is_calm and is_recent and has_fallen
    :under_control => is_calm and is_recent and not has_fallen
    :uncounted => latest is none
    :retired => false
  }

  claim result.status.is_winning() == (is_calm and is_recent)

  // The rest are the harms: paying for predators with nothing to eat, and a false all-clear.
  claim if full.last()?.pests == 0 { result.status is not :needs_release }
  claim if full.last() is some(week) and week.pests > 0 and week.predators == 0 {
    result.exceeds_ratio
  }

  claim if latest is some(week) and week.pests > 0 and week.predators == 0 {
    result.status is :needs_release | :waiting | :watch
  }

  trend = trend_of(full)
  exceeds_ratio = full.last() is some(week) and exceeds(week, limits.pests_per_predator)
  days_to_wait = days_left(releases, limits.waiting_days, today)
  is_fresh = full.last() is some(week) and is_this_week_or_last(week.monday, today)

  // A thin week can't give the all-clear, but it can warn.
  has_warning = latest is some(week) and exceeds(week, limits.pests_per_predator)
  status: Status = if latest is none {
    :uncounted
  } else {
    status_of(trend, exceeds_ratio, days_to_wait > 0, has_warning, is_fresh)
  }

  Advice { status, trend, exceeds_ratio, days_to_wait }
}

// Whether every release will be at least a waiting period old, this many days from today.
spec fn is_clear_in(days: Int, releases: [Date], limits: Limits, today: Date) -> Bool {
  every day in releases { time.days_between(day, today) + days >= limits.waiting_days }
}

table status_of(
  trend: Trend,
  exceeds_ratio: Bool,
  is_waiting: Bool,
  is_warned: Bool,
  is_fresh: Bool,
) -> Status {
  :rising  | true | false | _    | _     => :needs_release
  :rising  | true | true  | _    | _     => :waiting
  :rising  | _    | _     | _    | _     => :watch
  _        | true | _     | _    | _     => :watch
  _        | _    | _     | true | _     => :watch
  _        | _    | _     | _    | false => :needs_count
  :falling | _    | _     | _    | _     => :turning
  _        | _    | _     | _    | _     => :under_control
}

// A new time zone can put a count that was just made in next week, which passes too.
pub fn is_this_week_or_last(day: Date, today: Date) -> Bool {
  time.days_between(day, today.monday()) <= 7
}

// Whether a week has more pests per predator than is acceptable.
pub fn exceeds(week: Week, ratio: Ratio) -> Bool {
  claim result == (week.pests * 10 > week.predators * ratio.units)
  claim if week.predators == 0 { result == (week.pests > 0) }

  i128(week.pests) * 10 > i128(week.predators) * ratio.units
}

fn trend_of(weeks: [Week]) -> Trend {
  [.., earlier, latest] = weeks else return :unknown

  // Each side is a week's pests per leaf, multiplied by the leaves of both weeks.
  (now, then) = (i128(latest.pests) * earlier.leaves, i128(earlier.pests) * latest.leaves)
  if now > then { :rising } else if now < then { :falling } else { :level }
}

fn days_left(releases: [Date], waiting_days: WaitingDays, today: Date) -> Int {
  days_since = releases.map(day => time.days_between(day, today)).min() else return 0
  max(0, waiting_days - days_since)
}

// ## A bay with several pests

// The place of the most urgent status, or of the first in a tie.
pub fn most_urgent(statuses: [Status]) -> Int {
  require not statuses.is_empty()
  claim is_most_urgent(result, statuses)

  var first = 0
  for i, status in statuses {
    invariant 0 <= first < statuses.size and first <= i
    invariant every j in 0..i { rank(statuses[first]) <= rank(statuses[j]) }
    invariant every j in 0..first { rank(statuses[first]) < rank(statuses[j]) }

    if weight(status) < weight(statuses[first]) { first = i }
  }

  first
}

// A retired pest comes after all the others, so it has no say.
pub fn bay_status(statuses: [Status]) -> Status {
  require not statuses.is_empty()
  claim is_bay_status(result, statuses)
  claim if result.is_winning() {
    every status in statuses { status.is_winning() or status is :retired }
  }

  urgent = statuses[most_urgent(statuses)]
  is_counted = statuses.any(status => status is not (:uncounted | :retired))
  if urgent is :uncounted and is_counted { :needs_count } else { urgent }
}

// The lowest is the most urgent.
fn weight(status: Status) -> Int {
  claim result == rank(status)

  Int(if status is :uncounted { Status.needs_count } else { status })
}

// The order of the cards, in which an uncounted pest weighs as one that needs a count.
spec fn rank(status: Status) -> Int {
  match status {
    :needs_release => 0
    :waiting => 1
    :watch => 2
    :needs_count | :uncounted => 3
    :turning => 4
    :under_control => 5
    :retired => 7
  }
}

pub spec fn is_most_urgent(place: Int, statuses: [Status]) -> Bool {
  0 <= place < statuses.size
    and (every i in 0..statuses.size { rank(statuses[place]) <= rank(statuses[i]) })
    and every i in 0..place { rank(statuses[place]) < rank(statuses[i]) }
}

// Only "Needs a count" and "Not counted yet" have the same rank, so this settles a bay's status.
pub spec fn is_bay_status(bay: Status, statuses: [Status]) -> Bool {
  (any status in statuses { rank(status) == rank(bay) })
    and (every status in statuses { rank(bay) <= rank(status) })
    and (bay is :uncounted)
      == (statuses.has(:uncounted) and every status in statuses { status is :uncounted | :retired })
}
