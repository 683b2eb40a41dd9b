// Greenhouses to begin a scene or a screenshot from. Today is Monday, March 1, 2027.
import server/scenarios { TestClient }
import ../../share/dates { day }
import ../../share/lists { Predator }
import ../bays
import ../insects
import ./accounts { grower, worker }
import ./counting { release, report, report_all }
import ./setup { name_first }

// ## Insects

// The ids of the insects that `whitefly_and_mites` and `add_tuta` list.
pub const whitefly = 0
pub const mites = 1
pub const tuta = 2
pub const macrolophus = 0
pub const phytoseiulus = 1

pub fn whitefly_and_mites(boss: TestClient) {
  name_whitefly(boss)
  add_mites(boss)
}

// The first pest keeps its ratio of 10, and its predator its wait of 14 days.
pub fn name_whitefly(boss: TestClient) { name_first(boss, "Whitefly", "Macrolophus") }

pub fn add_mites(boss: TestClient) {
  predator = Predator { name: "Phytoseiulus", waiting_days: 7 }
  _ = boss.send(Server.insects.add_pest("Mites", 5, :new(predator)))
}

pub fn add_tuta(boss: TestClient) {
  _ = boss.send(Server.insects.add_pest("Tuta", 2, :listed(macrolophus)))
}

// ## One bay

// Adds a bay called North. Each count is its day, leaves, pests and predators.
pub fn north_with(boss: TestClient, found: [(Str, Int, Int, Int)]) -> Text {
  bay_id = boss.send(Server.bays.add("North"))
  for (on, leaves, pests, predators) in found { report(boss, bay_id, on, leaves, pests, predators) }
  bay_id
}

// Adds a bay whose pests have gone from 2 to 3 a leaf, with 15 of them to each predator.
pub fn troubled_bay(boss: TestClient) -> Text {
  north_with(boss, [("2027-02-28", 10, 20, 1), ("2027-03-01", 10, 30, 2)])
}

// Lists whitefly and mites, and adds a bay.
pub fn bay_1(boss: TestClient) -> Text {
  whitefly_and_mites(boss)
  boss.send(Server.bays.add("Bay 1"))
}

// The same for a bay called North. Each count is on 50 leaves, and is its day, the whitefly and
// their predators, and the mites and theirs.
pub fn north_with_mites(boss: TestClient, found: [(Str, (Int, Int), (Int, Int))]) -> Text {
  whitefly_and_mites(boss)
  bay_id = north_with(boss, [])
  for (on, first, second) in found {
    report_all(boss, bay_id, on, 50, [first.0, second.0], [first.1, second.1])
  }

  bay_id
}

// ## Full greenhouses

pub data Crew { boss: TestClient, ann: TestClient, bo: TestClient }

// This has a bay in every status. Each pair is the pests and the predators on 50 leaves, in one
// week after another.
pub fn busy_greenhouse() -> Crew {
  crew = Crew { boss: grower(), ann: worker("Ann"), bo: worker("Bo") }
  name_whitefly(crew.boss)

  turning =
    crew.add_bay("Bay 1", [(20, 1), (45, 2), (90, 4), (150, 9), (180, 16), (160, 24), (110, 29)])
  release(crew.boss, turning, "2027-02-03", 1_500)
  _ = crew.add_bay("Bay 2", [(10, 2), (18, 3), (35, 3), (60, 4), (120, 5)])
  waiting = crew.add_bay("Bay 3", [(15, 0), (30, 1), (70, 2), (105, 3), (130, 8)])
  release(crew.boss, waiting, "2027-02-24", 2_000)
  _ = crew.add_bay("Bay 4", [(40, 12), (25, 14), (12, 11), (8, 8), (8, 6)])
  _ = crew.add_bay("Bay 5", [(0, 0), (4, 0), (13, 0)], ending: "2027-02-22")
  _ = crew.add_bay("Bay 6", [(30, 9), (22, 7), (28, 5), (42, 6)])
  _ = crew.add_bay("Bay 7", [(95, 6), (120, 11), (100, 17), (60, 20)], ending: "2027-02-08")
  _ = crew.add_bay("Nursery", [])
  crew
}

// Ann examines 20 of each week's leaves and Bo examines 30, and they share the finds unevenly.
fn Crew.add_bay(self, name: Str, weeks: [(Int, Int)], ending: Str = "2027-03-01") -> Text {
  bay_id = @boss.send(Server.bays.add(name))
  for i, (pests, predators) in weeks {
    monday = day(ending).plus_days(7 * (i + 1 - weeks.size)) else never
    report(@ann, bay_id, "{monday}", 20, pests / 2, predators / 3)
    report(@bo, bay_id, "{monday}", 30, pests - pests / 2, predators - predators / 3)
  }

  bay_id
}

// Lists eight pests and eight predators with the widest names, and adds a bay where all are rising.
pub fn crowded_bay(boss: TestClient) -> Text {
  (pest, predator) = ("W".repeat(39), "M".repeat(39))
  name_first(boss, "{pest}0", "{predator}0")
  for i in 1..8 {
    eaten_by = Predator { name: "{predator}{i}", waiting_days: 7 }
    _ = boss.send(Server.insects.add_pest("{pest}{i}", 5, :new(eaten_by)))
  }

  bay_id = boss.send(Server.bays.add("W".repeat(40)))
  for (on, found) in [("2027-02-22", 10), ("2027-03-01", 1_000_000)] {
    report_all(boss, bay_id, on, 10, List.filled(8, some(found)), List.filled(8, some(1)))
  }

  release(boss, bay_id, "2027-03-01", predator_id: 7)
  bay_id
}
