// The rules that every change has to follow, by table. `State.rules` runs them after each change,
// and if one is broken, nothing is saved.
//
// Each `proved require` has the prover show that no mutation can break its rule, including any
// that's added later. A `guard_rule` is only checked as the server runs.
part of state

fn is_by_grower(tx: Tx) -> Bool { tx.role >= Role.grower.rank() }

// ## Names
// These are all the rules for `names`, which is the table of people's, and those for the names in
// `bays` and `chosen`. A name that a change leaves alone isn't tested.

fn rules_for_names(before: State, after: State, edit tx: Tx) {
  (lists, old_lists) = (after.chosen.lists, before.chosen.lists)
  (pests, old_pests) = (lists.pests.map(it => it.name), old_lists.pests.map(it => it.name))
  (predators, old_predators) =
    (lists.predators.map(it => it.name), old_lists.predators.map(it => it.name))

  only_own_name = after.names.all_changes(before.names, (id, _, _) => id == tx.user_id)
  tx.guard_rule("only a grower can set someone else's name", only_own_name or is_by_grower(tx))

  people_differ = after.names.all_new_values(
    before.names,
    name => name,
    name => after.names.count_by(it => it.name, name_key(name)) == 1,
  )
  kept_people = tx.keeps_rule("nobody is given a name that another person has", people_differ)
  proved require kept_people

  bays_differ = after.bays.all_new_values(
    before.bays,
    it => it.name,
    name => after.bays.count_by(it => it.name, name_key(name)) == 1,
  )
  tx.guard_rule("no bay is given another's name", bays_differ)

  insects_differ =
    are_new_names_free(old_pests, pests) and are_new_names_free(old_predators, predators)
  tx.guard_rule("no pest or predator is given another's name", insects_differ)

  all_legible = after.names.all_new_values(before.names, name => name, name => is_legible(name))
    and after.bays.all_new_values(before.bays, it => it.name, name => is_legible(name))
    and are_new_names_legible(old_pests, pests)
    and are_new_names_legible(old_predators, predators)
  tx.guard_rule("a new name has something to see, and no hidden character", all_legible)
}

fn are_new_names_free(before: [Text], after: [Text]) -> Bool {
  for id, name in after {
    if before.get(id) == name { continue }
    if after.count(other => name_key(other) == name_key(name)) > 1 { return false }
  }

  true
}

fn are_new_names_legible(before: [Text], after: [Text]) -> Bool {
  for id, name in after {
    if before.get(id) != name and not is_legible(name) { return false }
  }

  true
}

// ## Invitations, in `senders`

fn rules_for_senders(after: State, edit tx: Tx) {
  // This looks at every sender, since disabling one changes no row here.
  senders_may_invite = after.distinct_sender_ids().all(id => {
    tx.members.get(id) is some(sender) and sender.role >= Role.grower.rank() and not sender.disabled
  })

  tx.guard_rule("no invitation outlasts its sender's time as a grower", senders_may_invite)
}

// This takes a step for each sender, however many invitations they have out.
fn State.distinct_sender_ids(self) -> List<Text> {
  var ids = List<Text>()
  loop {
    [id] =
      @senders.all_by(it => it.sender).after(ids.last() else "").limit(1).values() else return ids
    ids.push(id)
  }
}

// ## The settings and the lists of insects, in `chosen`
// The rules for an insect's name are under Names.

fn rules_for_setup(before: State, after: State, edit tx: Tx) {
  kept_settings = tx.keeps_rule(
    "only a grower changes the settings or the lists",
    is_by_grower(tx) or after.chosen == before.chosen,
  )
  proved require kept_settings

  zone = after.chosen.settings.zone
  has_known_zone = zone == before.chosen.settings.zone or tzdata.load(zone) is not none
  tx.guard_rule("the time zone is a real one", has_known_zone)

  // Counts and releases know an insect by its place, and a pest's weeks rest on its predator.
  (lists, old_lists) = (after.chosen.lists, before.chosen.lists)
  kept_lists = tx.keeps_rule(
    "no insect is removed, and a pest keeps its predator",
    lists.predators.size >= old_lists.predators.size
      and keep_predators(old_lists.pests, lists.pests),
  )
  proved require kept_lists
}

fn keep_predators(before: [Pest], after: [Pest]) -> Bool {
  claim result
    == (after.size >= before.size
      and every id in 0..before.size { after[id].predator_id == before[id].predator_id })

  for id, pest in before {
    if after.get(id)?.predator_id != pest.predator_id { return false }
  }

  true
}

// ## Bays
// The rules for a bay's name are under Names.

fn rules_for_bays(before: State, after: State, edit tx: Tx) {
  bays = after.bays
  is_grower = is_by_grower(tx)

  bays_allowed = bays.all_changes(before.bays, (_, _, bay) => is_grower and bay is not none)
  kept_bays = tx.keeps_rule("only a grower changes a bay, and none is removed", bays_allowed)
  proved require kept_bays

  crops_allowed = bays.all_changes(before.bays, (_, old_bay, new_bay) => {
    bay = new_bay else return true
    began = bay.crop_began else return true
    old_bay?.crop_began == began or (not bay.is_retired and began <= after.today(tx.now))
  })

  kept_crops = tx.keeps_rule("no crop is begun in the future, or in a retired bay", crops_allowed)
  proved require kept_crops
}

// ## Counts

fn rules_for_counts(before: State, after: State, edit tx: Tx) {
  counts = after.counts
  is_grower = is_by_grower(tx)

  counts_allowed = counts.all_changes(before.counts, (_, old_count, new_count) => {
    was_theirs = old_count is none or old_count?.author_id == tx.user_id
    count = new_count else return was_theirs or is_grower
    was_theirs and count.author_id == tx.user_id
  })

  kept_counts = tx.keeps_rule(
    "only its author reports or corrects a count, and only they or a grower remove it",
    counts_allowed,
  )
  proved require kept_counts

  tallies_allowed = counts.all_changes(before.counts, (_, old_count, new_count) => {
    count = new_count else return true
    tallies.check(count.report, old_count?.report, after.chosen.lists) catch _ { return false }
    true
  })

  kept_tallies = tx.keeps_rule(
    "a count has pests with their predators, and no new tally of an insect that's out of use",
    tallies_allowed,
  )
  proved require kept_tallies

  none_in_future =
    counts.all_new_values(before.counts, it => it.report.day, day => day <= after.today(tx.now))
  kept_days = tx.keeps_rule("no count is dated in the future", none_in_future)
  proved require kept_days

  all_in_use =
    counts.all_new_values(before.counts, it => it.report.bay_id, id => after.is_in_use(id))
  kept_in_use = tx.keeps_rule("no count is entered for a bay that isn't in use", all_in_use)
  proved require kept_in_use

  // A count can still be removed from a retired bay, but not by the change that retires it.
  history_stays = counts.all_changes(before.counts, (_, old_count, new_count) => {
    bay_id = old_count?.report.bay_id else return true
    after.is_in_use(bay_id) or (new_count is none and not before.is_in_use(bay_id))
  })

  kept_history = tx.keeps_rule(
    "retiring a bay loses none of its counts, and they aren't corrected meanwhile",
    history_stays,
  )
  proved require kept_history
}

// ## Releases

fn rules_for_releases(before: State, after: State, edit tx: Tx) {
  releases = after.releases
  is_grower = is_by_grower(tx)

  releases_allowed = releases.all_changes(before.releases, (_, _, release) => {
    is_grower and (release is none or release?.author_id == tx.user_id)
  })

  kept_releases = tx.keeps_rule(
    "only a grower records a release, in their own name, or removes one",
    releases_allowed,
  )
  proved require kept_releases

  // `releases.remove` and `releases.Target` rely on this, since they know a release by its id.
  none_edited = releases.all_changes(before.releases, (_, old_release, new_release) => {
    old_release is none or new_release is none
  })

  kept_unedited = tx.keeps_rule("a release is never edited", none_edited)
  proved require kept_unedited

  predators_in_use = releases.all_new_values(
    before.releases,
    it => it.predator_id,
    id => after.chosen.lists.has_predator_in_use(id),
  )
  kept_predators = tx.keeps_rule("only a predator that's in use is released", predators_in_use)
  proved require kept_predators

  none_in_future =
    releases.all_new_values(before.releases, it => it.day, day => day <= after.today(tx.now))
  kept_days = tx.keeps_rule("no release is dated in the future", none_in_future)
  proved require kept_days

  all_in_use = releases.all_new_values(before.releases, it => it.bay_id, id => after.is_in_use(id))
  kept_in_use = tx.keeps_rule("no release is entered for a bay that isn't in use", all_in_use)
  proved require kept_in_use

  history_stays = releases.all_old_rows(before.releases, release => {
    after.is_in_use(release.bay_id) or not before.is_in_use(release.bay_id)
  })

  kept_history = tx.keeps_rule("retiring a bay loses none of its releases", history_stays)
  proved require kept_history
}
