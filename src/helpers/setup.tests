// The grower's changes to the bays, their crops, the insects and the settings, each made as if from
// a screen that's up to date.
import calls { Edit, Seen }
import time { Date }
import server/scenarios { TestClient }
import ../../share/dates { day }
import ../../share/limits { Limits, Ratio }
import ../../share/lists { Predator }
import ../bays { ListedBay }
import ../crops
import ../greenhouse { Settings }
import ../insects { PestDetails }
import ./counting { history_of }

// ## Bays and their crops

pub fn listed(client: TestClient, id: Str) -> ListedBay {
  copy (client.send(Server.bays.list()).first_where(bay => bay.id == id) else panic("not listed"))
}

pub fn retire(boss: TestClient, id: Str, is_retired: Bool = true) {
  boss.send(Server.bays.set_retired(Seen.of(listed(boss, id)), is_retired))
}

pub fn began(who: TestClient, bay_id: Str) -> Date? { history_of(who, bay_id).crop_began }

pub fn begin_crop(who: TestClient, bay_id: Str, on: Str) {
  _ = who.send(Server.crops.begin(bay_id, Edit.of(began(who, bay_id), some(day(on)))))
}

pub fn clear_crop(who: TestClient, bay_id: Str) {
  who.send(Server.crops.clear(bay_id, Seen.of(began(who, bay_id))))
}

// ## Insects

pub fn edit_pest(boss: TestClient, id: Int, name: Str? = none, ratio: Ratio? = none) {
  pest = copy boss.send(Server.insects.lists()).pests[id]
  was = PestDetails { name: pest.name, ratio: pest.ratio }
  chosen = PestDetails { name: name else was.name, ratio: ratio else was.ratio }
  _ = boss.send(Server.insects.change_pest(id, Edit.of(was, chosen)))
}

pub fn edit_predator(boss: TestClient, id: Int, name: Str? = none, waiting_days: Int? = none) {
  was = copy boss.send(Server.insects.lists()).predators[id]
  chosen = Predator { name: name else was.name, waiting_days: waiting_days else was.waiting_days }
  _ = boss.send(Server.insects.change_predator(id, Edit.of(was, chosen)))
}

pub fn name_first(boss: TestClient, pest: Str, predator: Str) {
  edit_pest(boss, 0, name: pest)
  edit_predator(boss, 0, name: predator)
}

pub fn retire_pest(boss: TestClient, id: Int, is_retired: Bool = true) {
  seen = Seen.of(boss.send(Server.insects.lists()).pests[id])
  boss.send(Server.insects.set_retired(id, seen, is_retired))
}

// ## Settings

pub fn choose(boss: TestClient, chosen: Settings) {
  saved = boss.send(Server.greenhouse.settings())
  _ = boss.send(Server.greenhouse.change_settings(Edit.of(saved, chosen)))
}

// Sets the limits that the first pest is advised by.
pub fn set_limits(boss: TestClient, limits: Limits) {
  edit_pest(boss, 0, ratio: limits.pests_per_predator)
  edit_predator(boss, 0, waiting_days: limits.waiting_days)
  choose(boss, Settings { min_leaves: limits.min_leaves })
}
