import ../../share/advice
import ../../share/dates { day }
import ../../share/pooling { pool }
import ../../share/reports { Sample }

fn week(monday: Str, pests: Int, predators: Int) -> Week {
  Week { monday: day(monday), leaves: 10, pests, predators }
}

test "predators go across and pests go up, on axes that end at round numbers" {
  drawn = plot([week("2027-02-22", 10, 5), week("2027-03-01", 35, 20)], [], 10, max_steps: 4)
  expect drawn.pests == Axis { step: 1.0, steps: 4 }
    and drawn.predators == Axis { step: 0.5, steps: 4 }
  expect drawn.points.map(point => point.place)
    == [Place { x: 25.0, y: 75.0 }, Place { x: 100.0, y: 12.5 }]
  expect drawn.limit_end == Place { x: 20.0, y: 0.0 }
}

test "a release is marked at the last counted week that began before it" {
  weeks = [week("2027-02-01", 1, 1), week("2027-02-15", 1, 1), week("2027-02-22", 1, 1)]
  (released, marked) = each(
    ("2027-01-31", [false, false, false]),
    ("2027-02-14", [true, false, false]),
    ("2027-02-15", [false, true, false]),
    ("2027-03-09", [false, false, true]),
  )

  expect plot(weeks, [day(released)], 10, 4).points.map(point => point.has_release) == marked
}

test "neither the path nor a release's mark crosses the beginning of the crop" {
  weeks = ["2027-01-25", "2027-02-01", "2027-02-22", "2027-03-01"].map(monday => week(monday, 1, 1))
  (released, is_marked) = each(("2027-02-14", true), ("2027-02-15", false))
  points = plot(weeks, [day(released)], 10, 4, crop_began: day("2027-02-15")).points
  expect points.map(point => point.is_joined) == [false, true, false, true]
  expect points.map(point => point.has_release) == [false, is_marked, false, false]
}

test "every week is inside the chart, on the side of the line that the advice puts it" (
  samples: List<Sample>,
  limit: Ratio,
) {
  drawn = plot(pool(samples), [], limit, max_steps: each(3, 6))
  (line_run, line_rise) = (drawn.limit_end.x, 100.0 - drawn.limit_end.y)
  for point in drawn.points {
    expect -0.001 < point.place.x < 100.001 and -0.001 < point.place.y < 100.001
    above_line = (100.0 - point.place.y) * line_run - point.place.x * line_rise
    if above_line.abs() > 0.001 {
      expect (above_line > 0.0) == advice.exceeds(point.week, limit)
    }
  }
}
