// Entering counts and releases, and reading back what the server makes of them.
import calls { Seen }
import server/scenarios { TestClient }
import ../../share/advice { Status }
import ../../share/dates { day }
import ../../share/reports { Insects, Report }
import ../counts
import ../progress
import ../releases { NewRelease, Target }

// Reports just the first pest and its predator.
pub fn report(who: TestClient, bay_id: Str, on: Str, leaves: Int, pests: Int, predators: Int) {
  who.send(Server.counts.add(Report {
    bay_id,
    day: day(on),
    leaves,
    pests: [pests],
    predators: [predators],
  }))
}

// Each insect has its place among the tallies by its id, as in fixtures.tests.
pub fn report_all(
  who: TestClient,
  bay_id: Str,
  on: Str,
  leaves: Int,
  pests: List<Insects?>,
  predators: List<Insects?>,
) {
  who.send(Server.counts.add(Report { bay_id, day: day(on), leaves, pests, predators }))
}

// Records a release as if from a screen that's up to date.
pub fn release(who: TestClient, bay_id: Str, on: Str, predators: Int = 500, predator_id: Int = 0) {
  last_release_id = who.send(Server.releases.list(bay_id)).map(listed => listed.id).max()
  seen = Seen.of(Target { bay_id, last_release_id })
  who.send(Server.releases.record(seen, NewRelease { day: day(on), predator_id, predators }))
}

pub fn first_status(client: TestClient) -> Status {
  client.send(Server.progress.overview()).bays[0].status
}
