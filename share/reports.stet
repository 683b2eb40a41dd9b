// What a worker reports after examining some leaves. A form shows the message after each `where`.
import time { Date }

// The upper limits are far beyond one visit to a bay, and only catch a slip of the finger.
pub type Leaves = Int where 1 <= it <= 10_000, "Enter the leaves examined, from 1 to 10,000."
pub type Insects = Int where 0 <= it <= 1_000_000, "Enter a number from 0 to 1,000,000."
pub type Note = Text where it.char_count() <= 300, "Keep the note to 300 characters."

pub data Report {
  bay_id: Text,
  day: Date,
  leaves: Leaves,
  pests: Insects,
  predators: Insects,
  note: Note = "",
}

// What one report found of one pest and its predator.
pub data Sample { day: Date, leaves: Leaves, pests: Insects, predators: Insects }

pub fn Sample.monday(self) -> Date { @day.monday() }

pub fn Report.sample(self) -> Sample {
  Sample { day: @day, leaves: @leaves, pests: @pests, predators: @predators }
}
