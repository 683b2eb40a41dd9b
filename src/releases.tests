import tasks
import server/scenarios { TestClient }
import ../share/pooling { day }
import ./account { grower, joined }
import ./bays { retire }
import ./main { play }
import ./people { invited }

with scenarios

// Records a release as if from a screen that's up to date.
pub fn release(who: TestClient, bay_id: Str, on: Str, predators: Int = 500) {
  last_release_id = who.send(Server.releases.list(bay_id)).map(listed => listed.id).max()
  seen = Seen.of(Target { bay_id, last_release_id })
  who.send(Server.releases.record(seen, NewRelease { day: day(on), predators }))
}

test "only the grower records or removes a release, and a worker can see it" {
  play(() => {
    (boss, ann) = (grower(), joined("ann"))
    bay_id = boss.send(Server.bays.add("North"))
    refusal = "Only the grower can record or remove a release."
    expect release(ann, bay_id, "2027-03-01") fails e and e.message == refusal

    release(boss, bay_id, "2027-03-01")
    [listed] = ann.send(Server.releases.list(none)) else never
    expect ann.send(Server.releases.remove(listed.id)) fails e and e.message == refusal
    boss.send(Server.releases.remove(listed.id))
    expect ann.send(Server.releases.list(none)).is_empty()
  })
}

test "a grower who has been made a worker can no longer record a release" {
  play(() => {
    (boss, (deputy, deputy_id)) = (grower(), invited("di", :grower))
    bay_id = boss.send(Server.bays.add("North"))
    release(deputy, bay_id, "2027-02-01")
    boss.send(Server.people.set_role(deputy_id, :worker))
    expect release(deputy, bay_id, "2027-03-01") fails e and e.kind is :forbidden
  })
}

test "of two growers who record the same release at once, just one does" {
  play(() => {
    growers = [grower(), invited("di", :grower).0]
    bay_id = growers[0].send(Server.bays.add("North"))
    seen = Seen.of(Target { bay_id, last_release_id: none })
    call = Server.releases.record(seen, NewRelease { day: day("2027-03-01"), predators: 500 })
    replies = tasks.map_index(2, i => growers[i].post_call(call))
    expect replies.count(reply => reply.status() == 200) == 1
    expect replies.count(reply => reply.contains("isn't already recorded")) == 1
    expect growers[0].send(Server.releases.list(none)).size == 1
  })
}

test "a release can't be recorded ahead of time, or for a retired bay" {
  play(() => {
    boss = grower()
    bay_id = boss.send(Server.bays.add("North"))
    expect release(boss, bay_id, "2027-03-02") fails e
      and e.message == "That day hasn't come yet in the greenhouse."
    retire(boss, bay_id)
    expect release(boss, bay_id, "2027-03-01") fails e and e.message.contains("has been retired")
  })
}
