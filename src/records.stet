// The rows that the server saves. A form shows the message that follows each `where`.
import json { Json }
import time { Date }
import unicode
import server/store
import ../share/planting { Monday }
import ../share/limits { MinLeaves }
import ../share/lists { InsectName, Lists, Pest, Predator }
import ../share/reports { Note, Report }
import ./earlier { CountV1, ReportV1, SettingsV1 }
import ./names { name_key, unicode_key }

pub type UserName = Text
  where not it.is_blank() and it.char_count() <= 100, "Enter a name of up to 100 characters."

pub type BayName = Text
  where not it.is_blank() and it.char_count() <= 40, "Give the bay a name of up to 40 characters."

// `zone` is a time zone's name, and decides when the greenhouse's days begin.
pub data Settings { min_leaves: MinLeaves = 10, zone: Text = "UTC" }

// All of the settings are the grower's to see and to change.
pub Settings is Json

// What the grower has chosen, apart from the bays.
pub data Setup { settings: Settings = Settings {}, lists: Lists = first_lists(SettingsV1 {}) }

pub Setup is store.Row {
  version = 2

  fn upgrade(take old: SettingsV1) -> Setup {
    settings = Settings { min_leaves: old.limits.min_leaves, zone: old.zone }
    Setup { settings, lists: first_lists(old) }
  }
}

fn first_lists(old: SettingsV1) -> Lists {
  (ratio, waiting_days) = (old.limits.pests_per_predator, old.limits.waiting_days)
  Lists {
    pests: [Pest { name: visible_name(old.pest) else "Pests", ratio, predator_id: 0 }],
    predators: [Predator { name: visible_name(old.predator) else "Predators", waiting_days }],
  }
}

// Returns the name without the spaces around it, or none if it has nothing to see.
fn visible_name(typed: Str) -> InsectName? {
  if unicode_key(typed).is_empty() { none } else { InsectName.of(unicode.trim(typed)) }
}

// A bay is retired and never removed, so its counts and releases always have one to belong to.
pub data Bay { name: BayName, is_retired: Bool = false, crop_began: Monday? = none }

// A rule keeps new names apart. With a unique index, the server wouldn't start if an earlier build
// had saved two that have one key.
pub data BayIndexes { name: store.Index<Text> }

pub BayIndexes is store.Indexes<Text, Bay> {
  fn add_keys(edit self, _id: Text, bay: Bay) { @name.add(name_key(bay.name)) }
}

// A rule keeps people's new names apart too. Those who already share one keep it.
pub data NameIndexes { name: store.Index<Text> }

pub NameIndexes is store.Indexes<Text, UserName> {
  fn add_keys(edit self, _user_id: Text, name: UserName) { @name.add(name_key(name)) }
}

pub data SenderIndexes { sender: store.Index<Text> }

pub SenderIndexes is store.Indexes<Text, Text> {
  fn add_keys(edit self, _invited_id: Text, sender_id: Text) { @sender.add(sender_id) }
}

pub data Count { report: Report, author_id: Text }

pub Count is store.Row {
  version = 2

  fn upgrade(take old: CountV1) -> Count {
    ReportV1 { bay_id, day, leaves, pests, predators, note } = old.report
    report = Report { bay_id, day, leaves, pests: [pests], predators: [predators], note }
    Count { report, author_id: old.author_id }
  }
}

pub fn Count.monday(self) -> Date { @report.day.monday() }

// A week is its Monday's day number, since a proof can follow a range of numbers but not of dates.
pub data CountIndexes { bay_and_week: store.Index<(Text, Int)> }

pub CountIndexes is store.Indexes<Text, Count> {
  fn add_keys(edit self, _id: Text, count: Count) {
    @bay_and_week.add((count.report.bay_id, count.report.day.monday().day_number()))
  }
}

pub type Predators = Int
  where 1 <= it <= 100_000_000, "Enter how many were released, from 1 to 100,000,000."

pub data Release {
  bay_id: Text,
  day: Date,
  predator_id: Int = 0,  // A release from before there were lists was of the first predator.
  predators: Predators,
  note: Note,
  author_id: Text,
}

pub data ReleaseIndexes { bay: store.Index<Text> }

pub ReleaseIndexes is store.Indexes<Text, Release> {
  fn add_keys(edit self, _id: Text, release: Release) { @bay.add(release.bay_id) }
}
