// Which of a bay's crops a day belongs to.
import time { Date }

// A crop begins on a Monday, so that no week is split.
pub type Monday = Date where it == it.monday()

// `earlier` is all that came before the current crop, however many crops that was.
pub type Crop = current | earlier

pub fn crop_of(day: Date, began: Monday?) -> Crop {
  claim (result is :earlier) == (began is some(monday) and time.days_between(day, monday) > 0)

  if began is some(monday) and day < monday { :earlier } else { :current }
}
