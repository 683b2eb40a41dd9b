// What the grower decides: how many pests a predator can handle, how long a release is given, and
// how many leaves a week needs.

pub type Tenths = Decimal(1)
pub type Ratio = Tenths where 0.1 <= it <= 1_000, "Enter a number from 0.1 to 1,000."
pub type WaitingDays = Int where 0 <= it <= 365, "Enter a number of days from 0 to 365."
pub type MinLeaves = Int where 1 <= it <= 1_000, "Enter a number of leaves from 1 to 1,000."

// The limits for one pest: its own ratio, its predator's wait, and the minimum that all share.
pub data Limits {
  pests_per_predator: Ratio = 10,
  waiting_days: WaitingDays = 14,
  min_leaves: MinLeaves = 10,
}
