// Bays that have been replanted. Today is Monday, March 1, 2027.
import server/scenarios { TestClient, kill, start }
import ../share/pooling { day }
import ./account { grower, joined }
import ./bays { listed, retire }
import ./main { play }
import ./progress

with scenarios

fn began(who: TestClient, bay_id: Str) -> Date? {
  who.send(Server.progress.history(bay_id, :quarter)).crop_began
}

pub fn begin_crop(who: TestClient, bay_id: Str, on: Str) {
  _ = who.send(Server.crops.begin(bay_id, Edit.of(began(who, bay_id), some(day(on)))))
}

pub fn clear_crop(who: TestClient, bay_id: Str) {
  who.send(Server.crops.clear(bay_id, Seen.of(began(who, bay_id))))
}

test "a crop begins on the Monday of any day that a new count could have" {
  play(() => {
    boss = grower()
    bay_id = boss.send(Server.bays.add("North"))
    expect began(boss, bay_id) is none
    for (picked, monday) in [
      ("2027-03-01", "2027-03-01"),
      ("2027-02-28", "2027-02-22"),
      ("2026-02-28", "2026-02-23"),
    ] {
      begin_crop(boss, bay_id, picked)
      expect began(boss, bay_id) == day(monday)
    }

    expect begin_crop(boss, bay_id, "2027-03-02") fails e
      and e.message == "That day hasn't come yet in the greenhouse."
    expect begin_crop(boss, bay_id, "2026-02-27") fails e
      and e.message == "That's more than a year ago. Check the date."
    expect boss.send(Server.crops.begin(bay_id, Edit.of(began(boss, bay_id), none))) fails e
      and e.message == "Choose a day."
    expect began(boss, bay_id) == day("2026-02-23")
    clear_crop(boss, bay_id)
    expect began(boss, bay_id) is none
  })
}

test "a worker can't set, change or clear the date" {
  play(() => {
    (boss, ann) = (grower(), joined("Ann"))
    bay_id = boss.send(Server.bays.add("North"))
    refusal = "Only the grower can say when a crop began."
    expect begin_crop(ann, bay_id, "2027-02-22") fails e and e.message == refusal
    expect began(ann, bay_id) is none
    begin_crop(boss, bay_id, "2027-02-22")
    expect begin_crop(ann, bay_id, "2027-02-15") fails e and e.message == refusal
    expect clear_crop(ann, bay_id) fails e and e.message == refusal
    expect began(ann, bay_id) == day("2027-02-22")
  })
}

test "a retired bay takes no date, though the one that it has can be cleared" {
  play(() => {
    boss = grower()
    bay_id = boss.send(Server.bays.add("North"))
    begin_crop(boss, bay_id, "2027-02-22")
    retire(boss, bay_id)
    refusal = "North has been retired, so nothing more can be entered for it."
    expect begin_crop(boss, bay_id, "2027-03-01") fails e and e.message == refusal
    expect began(boss, bay_id) == day("2027-02-22")
    clear_crop(boss, bay_id)
    expect begin_crop(boss, bay_id, "2027-03-01") fails e and e.message == refusal
    expect began(boss, bay_id) is none
  })
}

test "the date outlasts a restart, a new name, and retiring the bay and bringing it back" {
  play(() => {
    boss = grower()
    (bay_id, other_id) = (boss.send(Server.bays.add("North")), boss.send(Server.bays.add("South")))
    begin_crop(boss, bay_id, "2027-02-22")
    kill()
    start([])
    _ = boss.send(Server.bays.rename(bay_id, Edit.of("North", "Nursery")))
    retire(boss, bay_id)
    boss.send(Server.bays.set_retired(Seen.of(listed(boss, bay_id)), false))
    expect began(boss, bay_id) == day("2027-02-22") and began(boss, other_id) is none
  })
}

test "a date isn't changed or cleared from a screen that's out of date" {
  play(() => {
    boss = grower()
    bay_id = boss.send(Server.bays.add("North"))
    begin_crop(boss, bay_id, "2027-02-22")
    seen: Date? = each(none, some(day("2027-02-15")))
    expect boss.send(Server.crops.begin(bay_id, Edit.of(seen, some(day("2027-03-01"))))) fails e
      and e.code == "changed_elsewhere"
    expect boss.send(Server.crops.clear(bay_id, Seen.of(seen))) fails e
      and e.code == "changed_elsewhere"
    expect began(boss, bay_id) == day("2027-02-22")
  })
}
