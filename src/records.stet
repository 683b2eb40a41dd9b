// The rows that the server saves. A form shows the message that follows each `where`.
import json { Json }
import time { Date }
import unicode
import server/store
import ../share/limits { Limits }
import ../share/reports { Note, Report }

pub type UserName = Text
  where not it.is_blank() and it.char_count() <= 100, "Enter a name of up to 100 characters."

pub type BayName = Text
  where not it.is_blank() and it.char_count() <= 40, "Give the bay a name of up to 40 characters."

pub type Species = Text where it.char_count() <= 40, "Keep the name to 40 characters."

// `zone` is a time zone's name, and decides when the greenhouse's days begin. A species may be "".
pub data Settings {
  limits: Limits = Limits {},
  zone: Text = "UTC",
  pest: Species = "",
  predator: Species = "",
}

// All of the settings are the grower's to see and to change.
pub Settings is Json

// A bay is retired and never removed, so its counts and releases always have one to belong to.
pub data Bay { name: BayName, is_retired: Bool = false }

// Names that read the same have the same key, whatever their case, spaces and invisible marks.
pub fn name_key(name: Str) -> Text {
  visible = unicode.split_where(name, unicode.is_default_ignorable).join("")
  unicode.name_key(unicode.words(visible).join(" "))
}

// A rule keeps new names apart. With a unique index, the server wouldn't start if an earlier build
// had saved two that have one key.
pub data BayIndexes { name: store.Index<Text> }

pub BayIndexes is store.Indexes<Text, Bay> {
  fn add_keys(edit self, _id: Text, bay: Bay) { @name.add(name_key(bay.name)) }
}

// A rule keeps people's new names apart too. Those who already share one keep it.
pub data NameIndexes { name: store.Index<Text> }

pub NameIndexes is store.Indexes<Text, UserName> {
  fn add_keys(edit self, _user_id: Text, name: UserName) { @name.add(name_key(name)) }
}

pub data Count { report: Report, author_id: Text }

pub fn Count.monday(self) -> Date { @report.day.monday() }

// A week is its Monday's day number, since a proof can follow a range of numbers but not of dates.
pub data CountIndexes { bay_and_week: store.Index<(Text, Int)> }

pub CountIndexes is store.Indexes<Text, Count> {
  fn add_keys(edit self, _id: Text, count: Count) {
    @bay_and_week.add((count.report.bay_id, count.report.day.monday().day_number()))
  }
}

pub type Predators = Int
  where 1 <= it <= 100_000_000, "Enter how many were released, from 1 to 100,000,000."

pub data Release { bay_id: Text, day: Date, predators: Predators, note: Note, author_id: Text }

pub data ReleaseIndexes { bay: store.Index<Text> }

pub ReleaseIndexes is store.Indexes<Text, Release> {
  fn add_keys(edit self, _id: Text, release: Release) { @bay.add(release.bay_id) }
}
