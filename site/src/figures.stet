// How numbers and dates are written on every screen.
import locale
import time { Date }
import ../../share/advice
import ../../share/limits { MinLeaves, Ratio }
import ../../share/pooling { Week }

pub fn per_leaf(amount: F64) -> Text {
  // A few insects on many leaves mustn't read as none.
  if 0.0 < amount < 0.005 { return "<{locale.number(0.01)}" }
  locale.number(amount, decimals: 2)
}

pub fn ratio_text(ratio: Ratio) -> Text { locale.number(F64(ratio.units) / 10.0) }

pub fn pests_per_predator(week: Week, limit: Ratio) -> Text {
  if week.pests == 0 { return "no pests" }
  if week.predators == 0 { return "no predators" }
  ratio = F64(week.pests) / F64(week.predators)
  if ratio < 0.05 { return "<{locale.number(0.1)}" }
  rounded = locale.number(ratio, max_decimals: 1)

  // Rounding mustn't make a week that's over the limit look as if it were at it.
  if advice.exceeds(week, limit) and rounded == ratio_text(limit) { return "just over {rounded}" }
  rounded
}

// For a thin week, this says how far it has got.
pub fn leaves_text(week: Week, min_leaves: MinLeaves) -> Text {
  if week.is_full(min_leaves) { return week.leaves.with_noun("leaf", "leaves") }
  "{week.leaves} of {min_leaves.with_commas()} leaves"
}

pub fn short_date(day: Date) -> Text { locale.date(day, :month_and_day) }
