// What a worker reports after examining some leaves. A form shows the message after each `where`.
import time { Date }

// The upper limits are far beyond one visit to a bay, and only catch a slip of the finger.
pub type Leaves = Int where 1 <= it <= 10_000, "Enter the leaves examined, from 1 to 10,000."
pub type Insects = Int where 0 <= it <= 1_000_000, "Enter a number from 0 to 1,000,000."
pub type Note = Text where it.char_count() <= 300, "Keep the note to 300 characters."

// An insect's id is its place among the tallies. One that's none, or past the end, wasn't looked
// for.
pub data Report {
  bay_id: Text,
  day: Date,
  leaves: Leaves,
  pests: List<Insects?>,
  predators: List<Insects?>,
  note: Note = "",
}

pub fn tally(tallies: [Insects?], id: Int) -> Insects? {
  claim result == if 0 <= id < tallies.size { tallies[id] } else { none }

  try tallies.get(id)
}

// What one report found of one pest and its predator.
pub data Sample { day: Date, leaves: Leaves, pests: Insects, predators: Insects }

pub fn Sample.monday(self) -> Date { @day.monday() }

// Returns none if the pest wasn't looked for.
pub fn Report.sample(self, pest_id: Int, predator_id: Int) -> Sample? {
  pests = try tally(@pests, pest_id)
  predators =
    tally(@predators, predator_id) else panic("a rule gives each pest its predator's number")
  Sample { day: @day, leaves: @leaves, pests, predators }
}
