// What the server saves. The greenhouse's tables are private to this module, in which access.stet
// says who may see and do what, and rules.stet has the rules that every change has to follow.
part access, rules, lemmas/saved_counts

import calls
import time { Date }
import tzdata
import server/backend { User }
import server/members
import server/saved_state { Tx }
import server/store
import ../share/planting { Crop, Monday }
import ../share/lists { Lists, Pest }
import ../share/reports { Sample }
import ./names { is_legible, name_key }
import ./records {
  Bay, BayIndexes, Count, CountIndexes, NameIndexes, Release, ReleaseIndexes, SenderIndexes,
  Settings, Setup, UserName,
}
import ./roles { Role }
import ./tallies
import ./totals { dated_in, in_crop, samples_of }

pub type State {
  // Each person's name, by their user id.
  pub names: store.Table<Text, UserName, store.InMemory, NameIndexes> = store.Table(),

  // The id of whoever last invited each person who hasn't accepted, by that person's id. An earlier
  // build's invitation has no row.
  pub senders: store.Table<Text, Text, store.InMemory, SenderIndexes> = store.Table(),

  chosen: Setup = Setup {},
  bays: store.Table<Text, Bay, store.InMemory, BayIndexes> = store.Table(),
  counts: store.Table<Text, Count, store.InMemory, CountIndexes> = store.Table(),
  releases: store.Table<Text, Release, store.InMemory, ReleaseIndexes> = store.Table(),
}

pub State is store.Tables

pub const database = saved_state.Database<State>.new()

// People sign in with an email address that they've shown is theirs. Their session is in a cookie.
pub const store_options: saved_state.Options = saved_state.Options {
  members: members.Options {
    token_transport: :cookie,
    names: :confirmed_emails,
    top_role: Role.grower.rank(),  // so that a grower who leaves can be disabled by another
  },
}

pub State is saved_state.Stored {
  keeps_members = true
  keeps_jobs = true
  staff_role = Role.grower.rank()

  // This runs after every change. The rules themselves are in rules.stet.
  fn rules(before: State, after: State, edit tx: Tx) {
    // A new table won't compile until it's listed here, so that its rules aren't forgotten.
    State { names: _, senders: _, chosen: _, bays: _, counts: _, releases: _ } = after

    rules_for_names(before, after, edit tx)
    rules_for_senders(after, edit tx)
    rules_for_setup(before, after, edit tx)
    rules_for_bays(before, after, edit tx)
    rules_for_counts(before, after, edit tx)
    rules_for_releases(before, after, edit tx)

    // With a line like this of its own, a function passes its helpers' on to its callers. So those
    // are proved of each mutation, and not of any two states at all (stet doc SPEC.18.2).
    proved require true
  }
}

fn State.is_in_use(self, bay_id: Str) -> Bool {
  // A rule rests on this, so only its own claim would notice a mistake in it.
  claim result == (@bays.row(bay_id) is some(bay) and not bay.is_retired)

  @bays.get(bay_id)?.is_retired == false
}

// Whether this is `before`, but for one count, which is now `count`, or has gone if that's none.
pub spec fn State.has_set_count(self, before: State, id: Str, count: Count?) -> Bool {
  @counts.row(id) == count
    and @counts.differs_only_at(before.counts, id)
    and identical(self, State { ..before, counts: @counts })
}

// The same for one release.
pub spec fn State.has_set_release(self, before: State, id: Str, release: Release?) -> Bool {
  @releases.row(id) == release
    and @releases.differs_only_at(before.releases, id)
    and identical(self, State { ..before, releases: @releases })
}

// The same for one bay.
pub spec fn State.has_set_bay(self, before: State, id: Str, bay: Bay) -> Bool {
  @bays.row(id) == bay
    and @bays.differs_only_at(before.bays, id)
    and identical(self, State { ..before, bays: @bays })
}

// The same for the settings.
pub spec fn State.has_set_settings(self, before: State, settings: Settings) -> Bool {
  identical(self, State { ..before, chosen: Setup { ..before.chosen, settings } })
}

// The same for the lists of pests and predators.
pub spec fn State.has_set_lists(self, before: State, lists: Lists) -> Bool {
  identical(self, State { ..before, chosen: Setup { ..before.chosen, lists } })
}

// The date in the greenhouse.
pub fn State.today(self, now: Moment) -> Date {
  zone = tzdata.load(@chosen.settings.zone) else panic("a rule keeps the time zone a real one")
  zone.to_local(now).date
}

// ## Changing rows
// These test nothing, since `rules` holds whoever calls them.

pub fn State.put_settings(edit self, take settings: Settings) { @chosen.settings = settings }
pub fn State.put_lists(edit self, take lists: Lists) { @chosen.lists = lists }
pub fn State.add_bay(edit self, id: Str, take bay: Bay) { @bays.insert(id, bay) }
pub fn State.put_bay(edit self, id: Str, take bay: Bay) { @bays.put(id, bay) }
pub fn State.add_count(edit self, id: Str, take count: Count) { @counts.insert(id, count) }
pub fn State.put_count(edit self, id: Str, take count: Count) { @counts.put(id, count) }
pub fn State.remove_count(edit self, id: Str) { @counts.remove(id) }

pub fn State.add_release(edit self, id: Str, take release: Release) {
  @releases.insert(id, release)
}

pub fn State.remove_release(edit self, id: Str) { @releases.remove(id) }
