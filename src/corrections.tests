// A correction that's open while the greenhouse changes. Today is Monday, March 1, 2027.
import test_tabs { BrowserTab, css }
import server/scenarios { TestClient, kill, start, wait }
import ../share/dates { day }
import ../share/reports { Report }
import ./bays
import ./greenhouse { Settings }
import ./insects
import ./main { play }
import ./helpers/accounts { grower, worker }
import ./helpers/counting { correct_count, oldest_count, release, remove_count, report, report_all }
import ./helpers/fixtures { add_mites, bay_1, mites, name_whitefly }
import ./helpers/screens { pest_tab }
import ./helpers/setup { begin_crop, choose, clear_crop, retire, retire_pest }

with scenarios

test "a correction stays when a pest that was never counted in the bay is retired" with test_tabs {
  play(() => {
    (boss, ann) = (grower(), worker("Ann"))
    bay_id = bay_1(boss)
    report_all(ann, bay_id, "2027-03-01", 50, [20, none], [2, none])
    tab = ann.open_tab("/bays/{bay_id}?show=counts")
    tab.click("Correct Ann's count of Mar 1")
    typed = [
      ("Whitefly found", "200"), ("Mites found", "3"), ("Phytoseiulus found", "1"),
      ("Note (optional)", "Missed a zero"),
    ]
    for (field, text) in typed { tab.type(field, text) }

    retire_pest(boss, mites)
    wait(5s)
    expect tab.is_visible("Save correction")
    for (field, text) in typed { expect tab.value(field) == text }
    tab.click("Save correction")
    expect tab.is_visible("Mites is no longer in use, so leave it blank.")

    for field in ["Mites found", "Phytoseiulus found"] { tab.type(field, "") }
    tab.click("Save correction")
    saved = copy oldest_count(ann, bay_id).report
    expect (saved.pests, saved.predators, saved.note) == ([200, none], [2, none], "Missed a zero")
    expect not tab.is_visible("Save correction")
  })
}

// Whitefly is the only pest, and Ann has counted North on each of the last 13 Mondays. Returns its
// id, and her screen, on which she has changed the first count's 20 to 200.
fn begin_correction(boss: TestClient, ann: TestClient) -> (Text, BrowserTab) {
  name_whitefly(boss)
  bay_id = boss.send(Server.bays.add("North"))
  for week in 0..13 {
    report(ann, bay_id, "{day("2026-11-30").plus_days(7 * week) else never}", 50, 20, 2)
  }

  tab = ann.open_tab("/bays/{bay_id}?show=counts")
  tab.click("Correct Ann's count of Nov 30")
  tab.type("Whitefly found", "200")
  (bay_id, tab)
}

// A new pest is the most urgent, so the screen may have turned to its empty chart.
fn show_all(tab: BrowserTab) {
  if tab.count(pest_tab("Whitefly")) == 1 { tab.click(pest_tab("Whitefly")) }
  tab.click("All")
}

test "a correction outlasts a second pest, a new crop or a 14th week, and never reopens"
    with test_tabs {
  play(() => {
    (boss, ann) = (grower(), worker("Ann"))
    (bay_id, tab) = begin_correction(boss, ann)
    match each("pest", "crop", "count") {
      "pest" => add_mites(boss)
      "crop" => begin_crop(boss, bay_id, "2027-03-01")
      else => report(boss, bay_id, "2027-03-01", 50, 20, 2)
    }

    wait(5s)
    expect tab.is_visible("Save correction") and tab.value("Whitefly found") == "200"
    (button, found) = each(("Save correction", 200), ("Cancel", 20))
    tab.click(button)
    show_all(tab)
    expect tab.count(css("dialog")) == 0
    saved = copy oldest_count(ann, bay_id).report
    expect (saved.pests[0], saved.predators[0]) == (found, 2)
  })
}

test "a correction that has left the list still follows its count" with test_tabs {
  play(() => {
    (boss, ann) = (grower(), worker("Ann"))
    (bay_id, tab) = begin_correction(boss, ann)
    count = oldest_count(ann, bay_id)
    begin_crop(boss, bay_id, "2027-03-01")
    elsewhere = Report { ..count.report, leaves: 40 }
    correct_count(ann, count, it => { it.leaves = 40 })
    wait(5s)
    expect (tab.value("Leaves examined"), tab.value("Whitefly found")) == ("40", "200")
    tab.click("Save correction")  // The first press only points out what has changed.
    expect oldest_count(ann, bay_id).report == elsewhere
    tab.click("Save correction")
    expect oldest_count(ann, bay_id).report == Report { ..elsewhere, pests: [200] }
  })
}

test "a correction of a count that has been removed says so" with test_tabs {
  play(() => {
    (boss, ann) = (grower(), worker("Ann"))
    (bay_id, tab) = begin_correction(boss, ann)
    remove_count(boss, oldest_count(ann, bay_id))
    wait(5s)
    tab.click("Save correction")
    expect tab.is_visible("That count has been removed.")
    expect oldest_count(ann, bay_id).report.day == day("2026-12-07")
  })
}

type Change =
  | add_pest
  | retire_or_bring_back_pest
  | begin_crop
  | clear_crop
  | count
  | release
  | raise_minimum
  | retire_and_bring_back_bay
  | restart

type Changes = List<Change> where it.size <= 6

fn make(boss: TestClient, bay_id: Str, change: Change) {
  pests = copy boss.send(Server.insects.lists()).pests
  match change {
    :add_pest => if pests.size < 8 {
      _ = boss.send(Server.insects.add_pest("Pest {pests.size}", 5, :listed(0)))
    }
    :retire_or_bring_back_pest => if pests.get(1) is some(pest) {
      retire_pest(boss, 1, is_retired: not pest.is_retired)
    }
    :begin_crop => begin_crop(boss, bay_id, "2027-03-01")
    :clear_crop => clear_crop(boss, bay_id)
    :count => report(boss, bay_id, "2027-03-01", 50, 90, 2)
    :release => release(boss, bay_id, "2027-03-01")
    :raise_minimum => choose(boss, Settings { min_leaves: 100 })
    :retire_and_bring_back_bay => for is_retired in [true, false] {
      retire(boss, bay_id, is_retired)
      wait(5s)
    }
    :restart => {
      kill()
      start([])
    }
  }

  wait(10s)
}

test "only its author opens or closes a correction, whatever else changes" (
  meanwhile: Changes,
  is_saved: Bool,
  afterwards: Changes,
) with test_tabs {
  set_time_limit(2m)
  play(() => {
    (boss, ann) = (grower(), worker("Ann"))
    (bay_id, tab) = begin_correction(boss, ann)
    for change in meanwhile {
      make(boss, bay_id, change)
      expect tab.count(css("dialog")) == 1 and tab.value("Whitefly found") == "200"
    }

    tab.click(if is_saved { "Save correction" } else { "Cancel" })
    show_all(tab)
    expect tab.count(css("dialog")) == 0
    for change in afterwards {
      make(boss, bay_id, change)
      expect tab.count(css("dialog")) == 0
    }

    expect oldest_count(ann, bay_id).report.pests[0] == if is_saved { 200 } else { 20 }
  })
}
