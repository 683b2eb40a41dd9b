// The rows that were saved when a greenhouse had just one pest and one predator. Each is converted
// as it's read, so these have to stay for as long as any backup has them.
import time { Date }
import server/store
import ../share/limits { Limits }
import ../share/reports { Insects, Leaves, Note }

pub type Species = Text where it.char_count() <= 40, "Keep the name to 40 characters."

// A species may be "".
pub data SettingsV1 {
  limits: Limits = Limits {},
  zone: Text = "UTC",
  pest: Species = "",
  predator: Species = "",
}

pub SettingsV1 is store.Row

pub data ReportV1 {
  bay_id: Text,
  day: Date,
  leaves: Leaves,
  pests: Insects,
  predators: Insects,
  note: Note = "",
}

pub data CountV1 { report: ReportV1, author_id: Text }

pub CountV1 is store.Row
