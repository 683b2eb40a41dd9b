import ../share/limits { Limits }

test "an earlier greenhouse's pest and predator become the first of each, with its limits" {
  limits = Limits { pests_per_predator: 7.5, waiting_days: 21, min_leaves: 25 }
  unnamed = each("", "  ", "\u{200b}\u{a0}")
  setup =
    Setup.upgrade(SettingsV1 { limits, zone: "Europe/Oslo", pest: " Whitefly ", predator: unnamed })
  expect setup.settings == Settings { min_leaves: 25, zone: "Europe/Oslo" }
  expect setup.lists.pests == [Pest { name: "Whitefly", ratio: 7.5, predator_id: 0 }]
  expect setup.lists.predators == [Predator { name: "Predators", waiting_days: 21 }]
}

test "a new greenhouse has Pests, eaten by Predators" {
  expect Setup {}.lists.pests == [Pest { name: "Pests", ratio: 10, predator_id: 0 }]
  expect Setup {}.lists.predators == [Predator { name: "Predators", waiting_days: 14 }]
}

test "an earlier count becomes one of the first pest and the first predator" {
  day = Date { year: 2027, month: 3, day: 1 }
  report = ReportV1 {
    bay_id: "north",
    day,
    leaves: 10,
    pests: 4,
    predators: 0,
    note: "By the door",
  }

  expect Count.upgrade(CountV1 { report, author_id: "ann" }) == Count {
    report: Report {
      bay_id: "north",
      day,
      leaves: 10,
      pests: [4],
      predators: [0],
      note: "By the door",
    },
    author_id: "ann",
  }
}
