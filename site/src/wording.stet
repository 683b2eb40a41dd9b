// Puts the advice for a pest in a bay into words, with the figures that it rests on.
import locale
import time { Date }
import ../../share/advice { Status }
import ../../share/lists { Lists }
import ../../share/planting { crop_of }
import ../../share/pooling { Week }
import ../../src/pest_progress { PestProgress }
import ../../src/progress { BayProgress }
import ./figures { leaves_text, per_leaf, pests_per_predator, ratio_text, short_date }

pub table label(status: Status) -> Str {
  :needs_release => "Release recommended"
  :waiting       => "Waiting after a release"
  :watch         => "One to watch"
  :needs_count   => "Needs a count"
  :turning       => "Turning the corner"
  :under_control => "Under control"
  :uncounted     => "Not counted yet"
  :retired       => "Retired"
}

// The answer to "Are the good bugs winning?"
pub fn verdict(statuses: [Status]) -> Text {
  claim (result == "Yes, everywhere.")
    == (not statuses.is_empty() and every status in statuses { status.is_winning() })
  claim (result == "It's too soon to say.")
    == every status in statuses { status is :needs_count | :uncounted }

  counted = statuses.count(status => status is not (:needs_count | :uncounted))
  winning = statuses.count(status => status.is_winning())
  if counted == 0 { return "It's too soon to say." }
  if winning == 0 { return "Not yet." }
  if winning == statuses.size { return "Yes, everywhere." }
  "In {winning} of {statuses.size} bays."
}

// A sentence for each predator that's recommended, with the bays that need it.
pub fn recommendations(bays: [BayProgress], lists: Lists) -> List<Text> {
  var sentences = List<Text>()
  for id, predator in lists.predators {
    needy = bays.filter(bay => bay.recommended.has(id)).map(bay => bay.name)
    if needy.is_empty() { continue }
    sentences.push("A release of {predator.name} is recommended in {locale.list(needy)}.")
  }

  sentences
}

// What a pest's advice is about. It may have been counted in the bay before the crop began.
pub fn place(pest: PestProgress) -> Str {
  if pest.crop_began is none { "this bay" } else { "this crop" }
}

pub fn trend_sentence(pest: PestProgress) -> Text {
  if pest.trail.weeks.is_empty() {
    return "Nobody has counted {pest.name} in {place(pest)} yet."
  }

  latest = pest.trail.full_weeks.last() else return "No week has enough leaves to go by yet."
  now = per_leaf(latest.pests_per_leaf())
  if pest.trail.weeks.size == 1 {
    return "{pest.name} are at {now} per leaf, in the first week counted."
  }

  [earlier, _] =
    pest.trail.full_weeks else return "{pest.name} are at {now} per leaf, in the only full week."
  then = per_leaf(earlier.pests_per_leaf())
  if pest.advice.trend is :level { return "{pest.name} are level at {now} per leaf." }

  verb = if pest.advice.trend is :rising { "rose" } else { "fell" }
  if now == then {
    return "{pest.name} {verb} by less than {locale.number(0.01)}, to {now} per leaf."
  }

  "{pest.name} {verb} from {then} to {now} per leaf."
}

pub fn ratio_sentence(pest: PestProgress, week: Week) -> Text {
  limit = pest.limits.pests_per_predator
  if week.pests == 0 { return "No {pest.name} were found." }
  if week.predators == 0 { return "{pest.name} were found, but no {pest.predator}." }
  side = if advice.exceeds(week, limit) { "over" } else { "within" }
  "{pest.name} per predator: {pests_per_predator(week, limit)}, {side} the limit of {ratio_text(limit)}."
}

// Says how far this week has got, if it has counts but is thin.
pub fn leaves_notice(pest: PestProgress, today: Date) -> Text? {
  min_leaves = pest.limits.min_leaves
  week = try pest.trail.weeks.last_where(week => week.monday == today.monday())
  if week.is_full(min_leaves) { return none }
  "This week has {leaves_text(week, min_leaves)} so far."
}

// Says what was found, if a thin week's warning is among the reasons to watch the bay.
pub fn thin_warning(pest: PestProgress, today: Date) -> Text? {
  (week, limit) = (try pest.trail.weeks.last(), pest.limits.pests_per_predator)
  is_warning = not week.is_full(pest.limits.min_leaves) and advice.exceeds(week, limit)
  if not is_warning or pest.advice.status is not :watch { return none }
  subject: Text = if week.monday == today.monday() {
    "This week"
  } else {
    "The week of {short_date(week.monday)}"
  }

  if week.predators == 0 {
    return "{subject} is thin, but it has {pest.name} and no {pest.predator}."
  }

  "{subject} is thin, but it has {pests_per_predator(week, limit)} {pest.name} per predator, over the limit of {ratio_text(limit)}."
}

// This is for the reasons, in which a release from before the crop is only named while its wait
// runs.
pub fn last_release_affecting_crop(pest: PestProgress, today: Date) -> Text {
  last = last_release_in_any_crop(pest, today)
  if pest.crop_began is none
      or pest.release_days.any(day => crop_of(day, pest.crop_began) is :current) {
    return last
  }

  if pest.advice.days_to_wait > 0 {
    return "{last} That was before this crop, but its wait still holds."
  }

  "No {pest.predator} have been released in this crop."
}

// Names the predator's last release in the bay, and the end of its wait if that's still to come.
pub fn last_release_in_any_crop(pest: PestProgress, today: Date) -> Text {
  released = pest.release_days.last() else return "No {pest.predator} have been released here."
  ends = today.plus_days(pest.advice.days_to_wait) else today
  if ends == today {
    return "The last release of {pest.predator} was on {locale.date(released)}."
  }

  "{pest.predator} released on {short_date(released)}, so not recommended again before {short_date(ends)}."
}

// Asks for a fresh count and says why, if the advice may be out of date.
pub fn fresh_count_request(pest: PestProgress, today: Date) -> Text? {
  claim (result is not none)
    == (pest.trail.last_counted is not none and match pest.trail.last_fully_counted {
      some(day) => time.days_between(day, today.monday()) > 7
        or (pest.advice.status is :needs_release
          and pest.release_days.last() is some(released)
          and day <= released)
      none => true
    })

  counted = try pest.trail.last_counted
  in_full = pest.trail.last_fully_counted else return "It needs a fresh count."
  if not advice.is_this_week_or_last(in_full, today) {
    verb = if counted == in_full { "counted" } else { "had a full week" }
    return "Last {verb} {time.days_between(in_full, today)} days ago. It needs a fresh count."
  }

  released = try pest.release_days.last()
  if pest.advice.status is :needs_release and in_full <= released {
    lack = if counted <= released { "Not counted" } else { "Too few leaves counted" }
    return "{lack} since the last release. It needs a fresh count."
  }

  none
}

// ## What a card says of every pest, and not just of the one that it charts
// Each message comes with the names of the pests that it's about.

pub fn leaves_notices(bay: BayProgress, today: Date) -> Map<Text, List<Text>> {
  names_by_message(bay.pests, pest => leaves_notice(pest, today))
}

pub fn fresh_count_requests(bay: BayProgress, today: Date) -> Map<Text, List<Text>> {
  claim every pest in bay.pests {
    if fresh_count_request(pest, today) is some(message) {
      result.get(message) is some(names) and names.has(pest.name)
    }
  }

  names_by_message(bay.pests, pest => fresh_count_request(pest, today))
}

fn names_by_message(
  pests: [PestProgress],
  message_of: fn(PestProgress) -> Text?,
) -> Map<Text, List<Text>> {
  var names = Map<Text, List<Text>>()
  for pest in pests {
    if message_of(pest) is some(message) { names.get_or_insert(message, []).push(pest.name) }
  }

  names
}
