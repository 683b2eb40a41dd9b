// Pools a bay's reports into weeks. Insects and leaves are added up separately and only divided for
// show, so each report weighs as much as the leaves that were examined for it.
import time { Date }
import ./limits { MinLeaves }
import ./reports { Report }

// Everything that was found in one bay, from a Monday to the next Sunday.
pub data Week { key monday: Date, leaves: Int, pests: Int, predators: Int }
  where leaves >= 1 and pests >= 0 and predators >= 0

pub fn Week.pests_per_leaf(self) -> F64 { F64(@pests) / F64(@leaves) }
pub fn Week.predators_per_leaf(self) -> F64 { F64(@predators) / F64(@leaves) }

// A week that isn't full is thin, and has too few leaves to go by.
pub fn Week.is_full(self, min_leaves: MinLeaves) -> Bool { @leaves >= min_leaves }

// Returns each week that has a report, oldest first. The reports may be in any order.
pub fn pool(reports: [Report]) -> List<Week> {
  claim every week in result { adds_up(week, week.monday, reports) }
  claim every report in reports {
    any week in result { week.monday == report.day.monday() }
  }

  claim every week in result {
    any report in reports { week.monday == report.day.monday() }
  }

  claim every i in 1..result.size { result[i - 1].monday < result[i].monday }

  var weeks = Map<Date, Week>()
  for done, report in reports {
    invariant every key, week in weeks { week.monday == key }
    invariant every key: Date { adds_up(weeks.get(key), key, reports[..done]) }
    invariant every earlier in reports[..done] { weeks.has(earlier.day.monday()) }

    monday = report.day.monday()
    weeks[monday] = with_report(weeks.get(monday), report)
  }

  weeks.values().sorted_by(week => week.monday)
}

fn with_report(so_far: Week?, report: Report) -> Week {
  Week {
    monday: report.day.monday(),
    leaves: (so_far?.leaves else 0) + report.leaves,
    pests: (so_far?.pests else 0) + report.pests,
    predators: (so_far?.predators else 0) + report.predators,
  }
}

// Whether a week has just the leaves and insects of the reports that fall in it.
pub spec fn adds_up(week: Week?, monday: Date, reports: [Report]) -> Bool {
  (week?.leaves else 0) == reports.sum(report => part_in(monday, report, report.leaves))
    and (week?.pests else 0) == reports.sum(report => part_in(monday, report, report.pests))
    and (week?.predators else 0) == reports.sum(report => part_in(monday, report, report.predators))
}

pub spec fn part_in(monday: Date, report: Report, amount: Int) -> Int {
  if report.day.monday() == monday { amount } else { 0 }
}
