// Entering counts and releases, and reading back what the server makes of them.
import calls { Edit, Seen }
import server/scenarios { TestClient }
import ../../share/advice { Status }
import ../../share/dates { day }
import ../../share/reports { Insects, Report }
import ../counts { ListedCount }
import ../progress { BayProgress, History, Span }
import ../releases { NewRelease, Target }

// ## Entering

// Reports just the first pest and its predator.
pub fn report(who: TestClient, bay_id: Str, on: Str, leaves: Int, pests: Int, predators: Int) {
  report_all(who, bay_id, on, leaves, [pests], [predators])
}

// Each insect has its place among the tallies by its id, as in fixtures.tests.
pub fn report_all(
  who: TestClient,
  bay_id: Str,
  on: Str,
  leaves: Int,
  pests: List<Insects?>,
  predators: List<Insects?>,
) {
  who.send(Server.counts.add(Report { bay_id, day: day(on), leaves, pests, predators }))
}

// `count` is as they saw it, and `change` is what they then type.
pub fn correct_count(who: TestClient, count: ListedCount, change: fn(edit Report)) {
  var typed = copy count.report
  change(edit typed)
  _ = who.send(Server.counts.correct(count.id, Edit.of(count.report, typed)))
}

pub fn remove_count(who: TestClient, count: ListedCount) {
  who.send(Server.counts.remove(count.id, Seen.of(count.report)))
}

// Records a release as if from a screen that's up to date.
pub fn release(who: TestClient, bay_id: Str, on: Str, predators: Int = 500, predator_id: Int = 0) {
  last_release_id = who.send(Server.releases.list(bay_id)).map(listed => listed.id).max()
  seen = Seen.of(Target { bay_id, last_release_id })
  who.send(Server.releases.record(seen, NewRelease { day: day(on), predator_id, predators }))
}

// ## Reading back

// What a bay's own screen is sent. Its counts are listed latest first.
pub fn history_of(who: TestClient, bay_id: Str, span: Span = :quarter) -> History {
  who.send(Server.progress.history(bay_id, span))
}

pub fn latest_count(who: TestClient, bay_id: Str) -> ListedCount {
  copy history_of(who, bay_id).counts[0]
}

// This may be from any crop.
pub fn oldest_count(who: TestClient, bay_id: Str) -> ListedCount {
  copy (history_of(who, bay_id, :everything).counts.last() else panic("it has no counts"))
}

// The first bay by name, as the overview is sent it.
pub fn first_bay(who: TestClient) -> BayProgress {
  copy who.send(Server.progress.overview()).bays[0]
}

pub fn first_status(who: TestClient) -> Status { first_bay(who).status }
