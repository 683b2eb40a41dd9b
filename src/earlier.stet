// The rows that were saved when a greenhouse had just one pest and one predator. Each is converted
// as it's read, so these have to stay for as long as any backup has them.
import server/store
import ../share/limits { Limits }

pub type Species = Text where it.char_count() <= 40, "Keep the name to 40 characters."

// A species may be "".
pub data SettingsV1 {
  limits: Limits = Limits {},
  zone: Text = "UTC",
  pest: Species = "",
  predator: Species = "",
}

pub SettingsV1 is store.Row
