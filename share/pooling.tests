import ./dates { day }

fn sample(on: Str, leaves: Int, pests: Int, predators: Int) -> Sample {
  Sample { day: day(on), leaves, pests, predators }
}

test "two people's counts are pooled by leaves examined, and not averaged" {
  // Their own figures are 5 and 1 pests a leaf, which would average to 3.
  [week] = pool([sample("2027-03-01", 10, 50, 0), sample("2027-03-03", 90, 90, 20)]) else never
  expect week == Week { monday: day("2027-03-01"), leaves: 100, pests: 140, predators: 20 }
  expect week.pests_per_leaf() == 1.4 and week.predators_per_leaf() == 0.2
}

test "a week runs from Monday to Sunday, even over a new year, whatever order reports come in" {
  weeks = pool([
    sample("2027-01-04", 1, 0, 0),
    sample("2027-01-03", 2, 0, 0),
    sample("2026-12-27", 4, 0, 0),
    sample("2026-12-28", 8, 0, 0),
  ])

  expect weeks.map(week => "{week.monday}: {week.leaves}")
    == ["2026-12-21: 4", "2026-12-28: 10", "2027-01-04: 1"]
}

expect pool([]).is_empty()
