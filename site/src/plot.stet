// Works out where things go on a chart of pests against predators. Places are percentages of the
// chart's width and height, measured from its top left corner, so it can be drawn at any size.
import time { Date }
import ../../share/limits { Ratio }
import ../../share/planting { crop_of, Monday }
import ../../share/pooling { Week }

pub data Place { x: F64, y: F64 }

// An axis starts at 0, and goes up by `steps` round steps, each of `step` insects per leaf.
pub data Axis { step: F64, steps: Int }

pub fn Axis.top(self) -> F64 { @step * F64(@steps) }

// `has_release` is for a release in this week, or in any uncounted weeks of its crop that follow
// it. `is_joined` is whether the path leads here from the point before.
pub data Point { week: Week, place: Place, has_release: Bool, is_joined: Bool }

// The line of the acceptable ratio runs from the bottom left corner to `limit_end`.
pub data Plot { predators: Axis, pests: Axis, points: List<Point>, limit_end: Place }

pub fn plot(
  weeks: [Week],
  release_days: [Date],
  limit: Ratio,
  max_steps: Int,
  crop_began: Monday? = none,
) -> Plot {
  ratio = F64(limit.units) / 10.0
  pests = axis_to(highest(weeks.map(week => week.pests_per_leaf())), max_steps)

  // With few predators or none, this is widened so that the limit's line stays clear of the axis.
  most_predators = highest(weeks.map(week => week.predators_per_leaf()))
  predators = axis_to(max(most_predators, pests.top() / ratio / 2.0), max_steps)

  var points = List<Point>()
  for i, week in weeks {
    (next, crop) = (weeks.get(i + 1), crop_of(week.monday, crop_began))
    points.push(Point {
      week,
      place: place_of(week.predators_per_leaf(), week.pests_per_leaf(), predators, pests),
      has_release: release_days.any(
        day => day >= week.monday
          and not (next is some(later) and day >= later.monday)
          and crop_of(day, crop_began) == crop
      ),
      is_joined: i > 0 and crop_of(weeks[i - 1].monday, crop_began) == crop,
    })
  }

  reach = min(predators.top(), pests.top() / ratio)
  Plot { predators, pests, points, limit_end: place_of(reach, reach * ratio, predators, pests) }
}

fn highest(amounts: [F64]) -> F64 {
  var most = 0.0
  for amount in amounts { most = max(most, amount) }
  most
}

fn place_of(predators: F64, pests: F64, across: Axis, up: Axis) -> Place {
  Place { x: 100.0 * predators / across.top(), y: 100.0 - 100.0 * pests / up.top() }
}

// The axis that reaches `amount` with the smallest step of 0.01, 0.02, 0.05, 0.1 and so on.
fn axis_to(amount: F64, max_steps: Int) -> Axis {
  if amount == 0.0 { return Axis { step: 0.5, steps: 2 } }
  var hundredths = 1.0
  loop {
    for multiple in [1.0, 2.0, 5.0] {
      step = hundredths * multiple / 100.0
      for steps in 1..=max_steps {
        if step * F64(steps) >= amount { return Axis { step, steps } }
      }
    }

    hundredths *= 10.0
  }
}
