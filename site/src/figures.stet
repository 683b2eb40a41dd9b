// How numbers and dates are written on every screen.
import locale
import time { Date }

pub fn per_leaf(amount: F64) -> Text {
  // A few insects on many leaves mustn't read as none.
  if 0.0 < amount < 0.005 { return "<{locale.number(0.01)}" }
  locale.number(amount, decimals: 2)
}

pub fn short_date(day: Date) -> Text { locale.date(day, :month_and_day) }
