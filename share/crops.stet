// Which of a bay's crops a day belongs to.
import time { Date }

// A crop begins on a Monday, so that no week is split.
pub type Monday = Date where it == it.monday()
