// What a change to one count does to a bay's saved counts.
part of state

// A new count leaves each bay's other counts as they were, and in their order.
pub proof fn new_count_keeps_others(
  before: State,
  after: State,
  id: Text,
  count: Count,
  bay_id: Text,
) {
  require before.saved_count(id) is none and after.has_set_count(before, id, count)

  spec (was, now) = (before.saved_counts(bay_id), after.saved_counts(bay_id))
  claim identical(was, now.filter(row => row.0 != id))
  claim every row in now {
    row.0 != id or (row.1 == count and count.report.bay_id == bay_id)
  }

  any_count_change_keeps_others(before, after, id, count, bay_id)
}

// The same for a count that's reported, corrected or removed.
pub proof fn any_count_change_keeps_others(
  before: State,
  after: State,
  id: Text,
  count: Count?,
  bay_id: Text,
) {
  require after.has_set_count(before, id, count)

  spec (was, now) = (before.saved_counts(bay_id), after.saved_counts(bay_id))
  claim identical(was.filter(row => row.0 != id), now.filter(row => row.0 != id))
  claim every row in was {
    row.0 != id or (before.saved_count(id) == row.1 and row.1.report.bay_id == bay_id)
  }

  claim every row in now {
    row.0 != id or (count == row.1 and row.1.report.bay_id == bay_id)
  }

  (these, those) = (was.filter(row => row.0 != id), now.filter(row => row.0 != id))
  prove every (key, it) in was { before.counts.row(key) == it and it.report.bay_id == bay_id }
  prove every (key, it) in now { after.counts.row(key) == it and it.report.bay_id == bay_id }
  prove every row in these { after.counts.entries().has(row) and row.0 != id }
  prove every row in those { before.counts.entries().has(row) and row.0 != id }
  prove every row in these { those.has(row) }
  prove every row in those { these.has(row) }
  prove was.strictly_sorted((a, b) => a.0 < b.0) and now.strictly_sorted((a, b) => a.0 < b.0)
  prove these.strictly_sorted((a, b) => a.0 < b.0)
  prove those.strictly_sorted((a, b) => a.0 < b.0)
  same_members_sorted(these, those, (a, b) => a.0 < b.0)
}
