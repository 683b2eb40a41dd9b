// The grower's lists of pests and predators. Nothing is removed from either, or moved, so an
// insect's id is its place in its list.
import ./limits { Limits, MinLeaves, Ratio, WaitingDays }

pub type InsectName = Text
  where not it.is_blank() and it.char_count() <= 40, "Enter a name of up to 40 characters."

pub data Pest { name: InsectName, ratio: Ratio, predator_id: Int, is_retired: Bool = false }
pub data Predator { name: InsectName, waiting_days: WaitingDays }

pub const max_pests_in_use = 8

pub data Lists { pests: List<Pest>, predators: List<Predator> }
  where pests.all(pest => 0 <= pest.predator_id < predators.size)
    and 1 <= pests.count(pest => not pest.is_retired) <= max_pests_in_use

pub fn Lists.has_pest_in_use(self, pest_id: Int) -> Bool {
  claim result == (0 <= pest_id < @pests.size and not @pests[pest_id].is_retired)

  @pests.get(pest_id)?.is_retired == false
}

// A predator is in use while one of its pests is.
pub fn Lists.has_predator_in_use(self, predator_id: Int) -> Bool {
  // Rules and claims rest on this, so only its own claim would notice a mistake in it.
  claim result == any id in 0..@pests.size {
    @has_pest_in_use(id) and @pests[id].predator_id == predator_id
  }

  @pests.any(pest => pest.predator_id == predator_id and not pest.is_retired)
}

pub fn Lists.pest_ids(self) -> List<Int> { List.filled_by(@pests.size, id => id) }

pub fn Lists.pests_in_use(self) -> List<Int> {
  claim @are_pests_in_use(result)

  @pest_ids().filter(id => @has_pest_in_use(id))
}

// Whether these are the ids of each pest in use and no other, in the order that they're listed.
pub spec fn Lists.are_pests_in_use(self, ids: [Int]) -> Bool {
  ids.strictly_sorted((a, b) => a < b)
    and (every id in ids { 0 <= id < @pests.size })
    and every id in 0..@pests.size { ids.has(id) != @pests[id].is_retired }
}

pub fn Lists.predators_in_use(self) -> List<Int> {
  List.filled_by(@predators.size, id => id).filter(id => @has_predator_in_use(id))
}

// The ids of the pests that a predator eats, including any that are retired.
pub fn Lists.prey_of(self, predator_id: Int) -> List<Int> {
  claim every id: Int {
    result.has(id) == (@pests.get(id)?.predator_id == predator_id)
  }

  @pest_ids().filter(id => @pests[id].predator_id == predator_id)
}

// The limits that one pest is advised by.
pub fn Lists.limits_for(self, pest_id: Int, min_leaves: MinLeaves) -> Limits {
  pest = @pests[pest_id]
  waiting_days = @predators[pest.predator_id].waiting_days
  Limits { pests_per_predator: pest.ratio, waiting_days, min_leaves }
}
