// What the server saves, and the rules that every change has to follow. The greenhouse's tables are
// private to this module, and access.stet says who may see and do what.
part access

import calls
import time { Date }
import tzdata
import server/backend { User }
import server/members
import server/saved_state { Tx }
import server/store
import ../share/planting { Crop, Monday }
import ../share/lists { Lists, Pest }
import ../share/reports { Sample }
import ./names { is_legible, name_key }
import ./records {
  Bay, BayIndexes, Count, CountIndexes, NameIndexes, Release, ReleaseIndexes, SenderIndexes,
  Settings, Setup, UserName,
}
import ./roles { Role }
import ./tallies
import ./totals { dated_in, in_crop, samples_of }

pub type State {
  // by user id
  pub names: store.Table<Text, UserName, store.InMemory, NameIndexes> = store.Table(),

  // The id of whoever last invited each person who hasn't accepted, by that person's id. An earlier
  // build's invitation has no row.
  pub senders: store.Table<Text, Text, store.InMemory, SenderIndexes> = store.Table(),

  chosen: Setup = Setup {},
  bays: store.Table<Text, Bay, store.InMemory, BayIndexes> = store.Table(),
  counts: store.Table<Text, Count, store.InMemory, CountIndexes> = store.Table(),
  releases: store.Table<Text, Release, store.InMemory, ReleaseIndexes> = store.Table(),
}

pub State is store.Tables

pub const database = saved_state.Database<State>.new()

// People sign in with an email address that they've shown is theirs. Their session is in a cookie.
pub const store_options: saved_state.Options = saved_state.Options {
  members: members.Options {
    token_transport: :cookie,
    names: :confirmed_emails,
    top_role: Role.grower.rank(),  // so that a grower who leaves can be disabled by another
  },
}

pub State is saved_state.Stored {
  keeps_members = true
  keeps_jobs = true
  staff_role = Role.grower.rank()

  // This runs after every change. If a rule is broken, nothing is saved. Each `proved require` has
  // the prover show that no mutation can break its rule, including any that's added later.
  fn rules(before: State, after: State, edit tx: Tx) {
    State { names, senders, chosen, bays, counts, releases } = after
    is_grower = tx.role >= Role.grower.rank()

    only_own_name = names.all_changes(before.names, (member_id, _, _) => member_id == tx.user_id)
    tx.guard_rule("only a grower can set someone else's name", only_own_name or is_grower)

    people_differ = names.all_new_values(
      before.names,
      name => name,
      name => names.count_by(it => it.name, name_key(name)) == 1,
    )
    kept_people = tx.keeps_rule("nobody is given a name that another person has", people_differ)
    proved require kept_people

    // This looks at every sender, since disabling one changes no row here.
    senders_may_invite = each_once(senders).all(id => {
      tx.members.get(id) is some(sender)
        and sender.role >= Role.grower.rank()
        and not sender.disabled
    })

    tx.guard_rule("no invitation outlasts its sender's time as a grower", senders_may_invite)

    kept_settings = tx.keeps_rule(
      "only a grower changes the settings or the lists",
      is_grower or chosen == before.chosen,
    )
    proved require kept_settings

    zone = chosen.settings.zone
    has_known_zone = zone == before.chosen.settings.zone or tzdata.load(zone) is not none
    tx.guard_rule("the time zone is a real one", has_known_zone)

    (lists, old_lists) = (chosen.lists, before.chosen.lists)
    insects_differ = are_new_names_free(
      old_lists.pests.map(it => it.name),
      lists.pests.map(it => it.name),
    )
      and are_new_names_free(
        old_lists.predators.map(it => it.name),
        lists.predators.map(it => it.name),
      )
    tx.guard_rule("no pest or predator is given another's name", insects_differ)

    all_legible = names.all_new_values(before.names, name => name, name => is_legible(name))
      and bays.all_new_values(before.bays, it => it.name, name => is_legible(name))
      and are_new_names_legible(old_lists.pests.map(it => it.name), lists.pests.map(it => it.name))
      and are_new_names_legible(
        old_lists.predators.map(it => it.name),
        lists.predators.map(it => it.name),
      )
    tx.guard_rule("a new name has something to see, and no hidden character", all_legible)

    // Counts and releases know an insect by its place, and a pest's weeks rest on its predator.
    kept_lists = tx.keeps_rule(
      "no insect is removed, and a pest keeps its predator",
      lists.predators.size >= old_lists.predators.size
        and keep_predators(old_lists.pests, lists.pests),
    )
    proved require kept_lists

    bays_allowed = bays.all_changes(before.bays, (_, _, bay) => is_grower and bay is not none)
    kept_bays = tx.keeps_rule("only a grower changes a bay, and none is removed", bays_allowed)
    proved require kept_bays

    crops_allowed = bays.all_changes(before.bays, (_, old_bay, new_bay) => {
      bay = new_bay else return true
      began = bay.crop_began else return true
      old_bay?.crop_began == began or (not bay.is_retired and began <= after.today(tx.now))
    })

    kept_crops = tx.keeps_rule("no crop is begun in the future, or in a retired bay", crops_allowed)
    proved require kept_crops

    names_differ = bays.all_new_values(
      before.bays,
      it => it.name,
      name => bays.count_by(it => it.name, name_key(name)) == 1,
    )
    tx.guard_rule("no bay is given another's name", names_differ)

    counts_allowed = counts.all_changes(before.counts, (_, old_count, new_count) => {
      was_theirs = old_count is none or old_count?.author_id == tx.user_id
      count = new_count else return was_theirs or is_grower
      was_theirs and count.author_id == tx.user_id
    })

    kept_counts = tx.keeps_rule(
      "only its author reports or corrects a count, and only they or a grower remove it",
      counts_allowed,
    )
    proved require kept_counts

    tallies_allowed = counts.all_changes(before.counts, (_, old_count, new_count) => {
      count = new_count else return true
      tallies.check(count.report, old_count?.report, lists) catch _ { return false }
      true
    })

    kept_tallies = tx.keeps_rule(
      "a count has pests with their predators, and no new tally of an insect that's out of use",
      tallies_allowed,
    )
    proved require kept_tallies

    releases_allowed = releases.all_changes(before.releases, (_, _, release) => {
      is_grower and (release is none or release?.author_id == tx.user_id)
    })

    kept_releases = tx.keeps_rule(
      "only a grower records a release, in their own name, or removes one",
      releases_allowed,
    )
    proved require kept_releases

    // `releases.remove` and `releases.Target` rely on this, since they know a release by its id.
    none_edited = releases.all_changes(before.releases, (_, old_release, new_release) => {
      old_release is none or new_release is none
    })

    kept_unedited = tx.keeps_rule("a release is never edited", none_edited)
    proved require kept_unedited

    none_in_future = counts.all_new_values(
      before.counts,
      it => it.report.day,
      day => day <= after.today(tx.now),
    ) and releases.all_new_values(before.releases, it => it.day, day => day <= after.today(tx.now))
    kept_days = tx.keeps_rule("nothing is dated in the future", none_in_future)
    proved require kept_days

    all_in_use = counts.all_new_values(
      before.counts,
      it => it.report.bay_id,
      id => after.is_in_use(id),
    ) and releases.all_new_values(before.releases, it => it.bay_id, id => after.is_in_use(id))
    kept_in_use = tx.keeps_rule("nothing is entered for a bay that isn't in use", all_in_use)
    proved require kept_in_use

    predators_in_use = releases.all_new_values(
      before.releases,
      it => it.predator_id,
      id => lists.has_predator_in_use(id),
    )
    kept_predators = tx.keeps_rule("only a predator that's in use is released", predators_in_use)
    proved require kept_predators

    // A count can still be removed from a retired bay, but not by the change that retires it.
    history_stays = counts.all_changes(before.counts, (_, old_count, new_count) => {
      bay_id = old_count?.report.bay_id else return true
      after.is_in_use(bay_id) or (new_count is none and not before.is_in_use(bay_id))
    })
      and releases.all_old_rows(before.releases, release => {
        after.is_in_use(release.bay_id) or not before.is_in_use(release.bay_id)
      })

    kept_history = tx.keeps_rule(
      "retiring a bay loses none of its history, and its counts aren't corrected meanwhile",
      history_stays,
    )
    proved require kept_history
  }
}

// This takes a step for each sender, however many invitations they have out.
fn each_once(senders: store.Table<Text, Text, store.InMemory, SenderIndexes>) -> List<Text> {
  var ids = List<Text>()
  loop {
    [id] =
      senders.all_by(it => it.sender).after(ids.last() else "").limit(1).values() else return ids
    ids.push(id)
  }
}

fn keep_predators(before: [Pest], after: [Pest]) -> Bool {
  claim result
    == (after.size >= before.size
      and every id in 0..before.size { after[id].predator_id == before[id].predator_id })

  for id, pest in before {
    if after.get(id)?.predator_id != pest.predator_id { return false }
  }

  true
}

fn are_new_names_free(before: [Text], after: [Text]) -> Bool {
  for id, name in after {
    if before.get(id) == name { continue }
    if after.count(other => name_key(other) == name_key(name)) > 1 { return false }
  }

  true
}

fn are_new_names_legible(before: [Text], after: [Text]) -> Bool {
  for id, name in after {
    if before.get(id) != name and not is_legible(name) { return false }
  }

  true
}

fn State.is_in_use(self, bay_id: Str) -> Bool {
  // A rule rests on this, so only its own claim would notice a mistake in it.
  claim result == (@bays.row(bay_id) is some(bay) and not bay.is_retired)

  @bays.get(bay_id)?.is_retired == false
}

// Whether this is `before`, but for one count, which is now `count`, or has gone if that's none.
pub spec fn State.has_set_count(self, before: State, id: Str, count: Count?) -> Bool {
  @counts.row(id) == count
    and @counts.differs_only_at(before.counts, id)
    and identical(self, State { ..before, counts: @counts })
}

// The same for one release.
pub spec fn State.has_set_release(self, before: State, id: Str, release: Release?) -> Bool {
  @releases.row(id) == release
    and @releases.differs_only_at(before.releases, id)
    and identical(self, State { ..before, releases: @releases })
}

// The same for one bay.
pub spec fn State.has_set_bay(self, before: State, id: Str, bay: Bay) -> Bool {
  @bays.row(id) == bay
    and @bays.differs_only_at(before.bays, id)
    and identical(self, State { ..before, bays: @bays })
}

// The same for the settings.
pub spec fn State.has_set_settings(self, before: State, settings: Settings) -> Bool {
  identical(self, State { ..before, chosen: Setup { ..before.chosen, settings } })
}

// The same for the lists of pests and predators.
pub spec fn State.has_set_lists(self, before: State, lists: Lists) -> Bool {
  identical(self, State { ..before, chosen: Setup { ..before.chosen, lists } })
}

// The date in the greenhouse.
pub fn State.today(self, now: Moment) -> Date {
  zone = tzdata.load(@chosen.settings.zone) else panic("a rule keeps the time zone a real one")
  zone.to_local(now).date
}

// ## Changing rows
// These test nothing, since `rules` holds whoever calls them.

pub fn State.put_settings(edit self, take settings: Settings) { @chosen.settings = settings }
pub fn State.put_lists(edit self, take lists: Lists) { @chosen.lists = lists }
pub fn State.add_bay(edit self, id: Str, take bay: Bay) { @bays.insert(id, bay) }
pub fn State.put_bay(edit self, id: Str, take bay: Bay) { @bays.put(id, bay) }
pub fn State.add_count(edit self, id: Str, take count: Count) { @counts.insert(id, count) }
pub fn State.put_count(edit self, id: Str, take count: Count) { @counts.put(id, count) }
pub fn State.remove_count(edit self, id: Str) { @counts.remove(id) }

pub fn State.add_release(edit self, id: Str, take release: Release) {
  @releases.insert(id, release)
}

pub fn State.remove_release(edit self, id: Str) { @releases.remove(id) }
