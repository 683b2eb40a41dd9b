import ./dates { day }

// Each week is given as its leaves, pests and predators. The last is the week of March 1, 2027.
fn weeks_of(found: [(Int, Int, Int)]) -> List<Week> {
  var weeks = List<Week>()
  for i, (leaves, pests, predators) in found {
    monday = day("2027-03-01").plus_days(7 * (i + 1 - found.size)) else never
    weeks.push(Week { monday, leaves, pests, predators })
  }

  weeks
}

// The limits are the usual ones: 10 pests per predator, 14 days and 10 leaves.
fn status(found: [(Int, Int, Int)], today: Str = "2027-03-05") -> Status {
  weeks = weeks_of(found)
  full = weeks.filter(week => week.leaves >= 10)
  advise(full, weeks.last(), [], Limits {}, day(today)).status
}

test "a release is recommended only where pests are rising and predators are too few" {
  expect status([(10, 20, 1), (10, 31, 3)]) == :needs_release
  expect status([(10, 20, 1), (10, 30, 3)]) == :watch  // This is exactly at the ratio.
  expect status([(10, 31, 1), (10, 31, 3)]) == :watch
  expect status([(10, 40, 1), (10, 31, 3)]) == :watch
}

test "rising goes by pests per leaf in the last two weeks, and not by how many were found" {
  expect status([(10, 20, 0), (100, 150, 0)]) == :watch
  expect status([(100, 150, 0), (10, 20, 0)]) == :needs_release
  expect status([(10, 90, 0), (10, 10, 0), (10, 11, 0)]) == :needs_release
}

test "a bay turns the corner when its pests fall and it has enough predators" {
  expect status([(10, 40, 1), (10, 30, 3)]) == :turning
  expect status([(10, 40, 1), (10, 0, 0)]) == :turning
  expect status([(10, 30, 3), (20, 60, 9)]) == :under_control
  expect status([(10, 0, 0), (10, 0, 0)]) == :under_control
}

test "a bay needs two counted weeks to be recommended" {
  expect status([]) == :uncounted
  expect status([(10, 500, 0)]) == :watch
  expect status([(10, 5, 1)]) == :under_control
}

test "a thin week neither brings about nor withdraws a recommendation, but can warn" {
  expect status([(100, 300, 0), (100, 900, 0), (9, 0, 0)]) == :needs_release
  expect status([(10, 20, 0), (9, 90, 0), (10, 30, 0)]) == :needs_release
  expect status([(10, 20, 0), (9, 900, 0)]) == :watch
  expect status([(50, 40, 10), (50, 20, 10), (9, 11, 1)]) == :watch
  expect status([(50, 40, 10), (50, 20, 10), (9, 10, 1)]) == :turning   // It's at the ratio.
  expect status([(50, 40, 10), (9, 900, 0), (50, 20, 10)]) == :turning  // Only the latest warns.
}

test "a bay isn't winning without a full week this week or last" {
  (found, winning) = each(
    ([(10, 40, 1), (10, 30, 3)], Status.turning),
    ([(10, 5, 1), (10, 5, 1)], Status.under_control),
  )
  expect status(found, today: each("2027-03-01", "2027-03-14")) == winning
  expect status(found, today: each("2027-03-15", "9999-12-31")) == :needs_count
  expect status(found, today: "2027-02-28") == winning  // A new time zone has put today behind.
}

test "a thin week doesn't make a bay's counts fresh" {
  expect status([(9, 0, 0)]) == :needs_count
  expect status([(10, 0, 0), (9, 0, 0)]) == :under_control
  expect status([(10, 0, 0), (9, 0, 0), (9, 0, 0)]) == :needs_count
}

test "a recommendation or a warning stands however old the counts are" {
  today = "2028-02-21"
  expect status([(10, 20, 1), (10, 31, 3)], today) == :needs_release
  expect status([(10, 20, 2), (10, 30, 3)], today) == :watch
  expect status([(10, 40, 1), (10, 31, 3)], today) == :watch
  expect status([(10, 0, 0), (1, 1, 0)], today) == :watch
  expect after_releases(["2028-02-20"], today) == (:waiting, 13)
}

test "one pest with no predators exceeds even the loosest ratio" {
  week = weeks_of([(10_000, 1, 0)])[0]
  expect exceeds(week, 1_000)
  expect not exceeds(Week { ..week, pests: 0 }, 0.1)
}

test "a ratio can have a tenth in it" {
  expect not exceeds(weeks_of([(10, 25, 10)])[0], 2.5)
  expect exceeds(weeks_of([(10, 26, 10)])[0], 2.5)
}

fn after_releases(days: [Str], today: Str, waiting_days: WaitingDays = 14) -> (Status, Int) {
  rising = weeks_of([(10, 20, 0), (10, 30, 0)])
  advice =
    advise(rising, rising.last(), days.map(text => day(text)), Limits { waiting_days }, day(today))
  (advice.status, advice.days_to_wait)
}

test "the waiting period starts on the day of the release, and lasts as many days as it says" {
  expect after_releases(["2027-03-01"], "2027-03-01") == (:waiting, 14)
  expect after_releases(["2027-03-01"], "2027-03-14") == (:waiting, 1)
  expect after_releases(["2027-03-01"], "2027-03-15") == (:needs_release, 0)
  expect after_releases(["2027-03-01"], "9999-12-31") == (:needs_release, 0)
  expect after_releases(["2027-03-01"], "2027-03-01", waiting_days: 0) == (:needs_release, 0)
}

test "the latest release sets the wait, whichever was recorded last" {
  expect after_releases(["2027-03-04", "2027-01-10"], "2027-03-05") == (:waiting, 13)
}

// A change of time zone can put today behind a release that has been recorded.
expect after_releases(["2027-03-06"], "2027-03-05") == (:waiting, 15)

test bay_status {
  [:turning, :needs_release, :waiting] => :needs_release
  [:watch, :waiting]                   => :waiting
  [:uncounted, :watch, :needs_count]   => :watch
  [:under_control, :turning]           => :turning
  [:under_control, :uncounted]         => :needs_count
  [:uncounted, :needs_count]           => :needs_count
  [:uncounted, :retired, :uncounted]   => :uncounted
  [:retired, :under_control]           => :under_control
  [:retired, :retired]                 => :retired
}

test most_urgent {
  [:turning, :watch, :watch] => 1
  [:turning, :uncounted]     => 1
  [:uncounted, :needs_count] => 0
  [:needs_count, :uncounted] => 0
  [:retired, :under_control] => 1
}
