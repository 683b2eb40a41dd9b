// The counts that people report.
import calls { Edit, Seen }
import fields
import time { Date }
import server/backend { Now, Tx, User }
import ../share/limits { MinLeaves }
import ../share/lists { Lists }
import ../share/pooling { Week }
import ../share/reports { Report, tally }
import ./account
import ./bays { ListedBay }
import ./entries
import ./records { Count }
import ./roles { Role }
import ./state { State }
import ./tallies { is_whole, keeps_unused }
import ./totals { dated_in, in_week, is_total }
import ./weeks { pooled_week, samples_in }

// What someone needs in order to go and count: which bays are left this week, and what to look for.
pub data Round { today: Date, lists: Lists, min_leaves: MinLeaves, stops: List<Stop> }

// `pests` has each pest in use, in the order that they're listed.
pub data Stop { key bay_id: Text, name: Text, pests: List<PestWeek> }

// `week` is what everyone has found of a pest in the bay this week, and `counters` is their names.
pub data PestWeek { key id: Int, week: Week?, counters: List<Text> }

export query round(user: User, db: State, now: Now) -> Round {
  claim succeeds and result.today == db.today(now) and result.lists == db.saved_lists()
  claim succeeds and result.min_leaves == db.saved_settings().min_leaves
  claim succeeds and every stop in result.stops { has_each_week(stop, db, result.today.monday()) }

  // The count form offers these, so they're each bay that's in use, once, under its own name.
  claim succeeds and result.stops.all_distinct(stop => stop.bay_id)
  claim succeeds and every stop in result.stops { db.saved_bay(stop.bay_id)?.name == stop.name }
  claim succeeds and every (id, saved) in db.saved_bays() {
    saved.is_retired != any stop in result.stops { stop.bay_id == id }
  }

  (today, lists) = (db.today(now), db.lists(user))
  stops = bays.in_use(user, db).map(bay => stop_at(user, db, lists, bay, today.monday()))
  Round { today, lists, min_leaves: db.settings(user).min_leaves, stops }
}

spec fn has_each_week(stop: Stop, db: State, monday: Date) -> Bool {
  db.saved_lists().are_pests_in_use(stop.pests.map(pest => pest.id)) and every pest in stop.pests {
    is_total(pest.week, in_week(db.saved_samples(stop.bay_id, pest.id), monday))
  }
}

fn stop_at(user: User, db: State, lists: Lists, bay: ListedBay, monday: Date) -> Stop {
  proved require lists == db.saved_lists()
  claim result.bay_id == bay.id and result.name == bay.name and has_each_week(result, db, monday)

  counts = db.counts_in(user, bay.id, monday)
  bay_id: ProofOnly<Text> = proof_only(bay.id)
  pests = lists.pests_in_use().map(id => pest_week(db, lists, bay_id, counts, monday, id))
  Stop { bay_id: bay.id, name: bay.name, pests }
}

fn pest_week(
  db: State,
  lists: Lists,
  bay_id: ProofOnly<Text>,
  counts: [(Text, Count)],
  monday: Date,
  id: Int,
) -> PestWeek {
  proved require lists == db.saved_lists() and 0 <= id < lists.pests.size
  proved require identical(counts, dated_in(db.saved_counts(bay_id), monday))
  claim result.id == id and is_total(result.week, in_week(db.saved_samples(bay_id, id), monday))

  predator_id = lists.pests[id].predator_id
  samples = samples_in(counts, id, predator_id)
  proof totals.samples_by_week(db.saved_counts(bay_id), monday, id, predator_id)
  prove identical(samples, in_week(db.saved_samples(bay_id, id), monday))
  prove identical(samples, in_week(samples, monday))
  PestWeek { id, week: pooled_week(samples, monday), counters: counters_of(db, counts, id) }
}

fn counters_of(db: State, counts: [(Text, Count)], pest_id: Int) -> List<Text> {
  var author_ids = Set<Text>(), names = List<Text>()
  for (_, count) in counts {
    if tally(count.report.pests, pest_id) is not none { author_ids.add(count.author_id) }
  }

  for id in author_ids { names.push(account.name_of(db, id)) }
  names.sorted()
}

pub data ListedCount {
  key id: Text,
  report: Report,
  author: Text,
  may_correct: Bool,
  may_remove: Bool,
}

pub ListedCount is fields.Fields

pub fn ListedCount.new(user: User, db: State, id: Str, count: Count) -> ListedCount {
  ListedCount {
    id,
    report: count.report,
    author: account.name_of(db, count.author_id),
    may_correct: db.count_refusal(user, count, :correct) is none,
    may_remove: db.count_refusal(user, count, :remove) is none,
  }
}

// Returns none if the count has been removed.
export query find(user: User, db: State, id: Text) -> Report? { db.count(user, id)?.report }

export mutation add(user: User, edit db: State, edit tx: Tx, report: Report) {
  spec lists = (old db).saved_lists()
  claim succeeds
    == (entries.is_open(old db, report.bay_id, report.day, (old db).today(tx.now))
      and is_whole(report, lists)
      and keeps_unused(report, none, lists))
  claim if succeeds {
    any id: Text {
      (old db).saved_count(id) is none
        and db.has_set_count(old db, id, Count { report, author_id: tx.user_id })
    }
  }

  entries.check_in_use(user, db, report.bay_id)
  entries.check_day(report.day, db.today(tx.now))
  tallies.check(report, none, db.lists(user))
  db.add_count(tx.new_id(), Count { report, author_id: tx.user_id })
}

export mutation correct(
  user: User,
  edit db: State,
  edit tx: Tx,
  id: Text,
  change: Edit<Report>,
) -> Report {
  claim succeeds
    == ((old db).saved_count(id) is some(was)
      and was.author_id == user.id
      and (old db).saved_bay(was.report.bay_id)?.is_retired == false
      and change.over(was.report) returns report
      and (old db).saved_bay(report.bay_id)?.is_retired == false
      and is_whole(report, (old db).saved_lists())
      and keeps_unused(report, was.report, (old db).saved_lists())
      and (report.day == was.report.day
        or entries.is_open(old db, report.bay_id, report.day, (old db).today(tx.now))))

  claim if succeeds {
    (old db).saved_count(id) is some(was)
      and result == change.over(was.report)
      and db.has_set_count(old db, id, Count { ..was, report: result })
  }

  saved = db.count_to_change(user, id, :correct)
  report = change.over(saved.report)
  entries.check_in_use(user, db, report.bay_id)
  if report.day != saved.report.day { entries.check_day(report.day, db.today(tx.now)) }
  tallies.check(report, saved.report, db.lists(user))
  db.put_count(id, Count { ..saved, report })
  report
}

// It isn't removed if it has been corrected since the person saw it.
export mutation remove(user: User, edit db: State, id: Text, seen: Seen<Report>) {
  claim succeeds
    == ((old db).saved_count(id) is some(was)
      and was.report == seen.value
      and (was.author_id == user.id or user.role >= Role.grower.rank()))
  claim if succeeds { db.has_set_count(old db, id, none) }

  seen.check_unchanged(db.count_to_change(user, id, :remove).report)
  db.remove_count(id)
}
