// The three questions that decide a recommendation, each with its answer for one pest in a bay.
import time { Date }
import ../../src/pest_progress { PestProgress }
import ./figures { short_date }
import ./wording

fn conclusion(progress: PestProgress, is_bay_retired: Bool) -> Text {
  (pest, predator) = (progress.name, progress.predator)
  match progress.advice.status {
    :needs_release => "{pest} are rising and {predator} are too few, so this bay needs a release."
    :waiting =>
      "{pest} are still ahead, but the last release of {predator} hasn't had time to work."
    :watch => "No release is recommended for {pest}, but keep an eye on this bay."
    :needs_count =>
      "With no full week for {pest} this week or last, there's no telling who's winning here."
    :turning => "{predator} are winning here. {pest} are falling, and within the limit."
    :under_control => "{pest} are within the limit, and haven't been seen to rise."
    :uncounted =>
      "There's no advice on {pest} until they've been counted in {wording.place(progress)}."
    :retired if is_bay_retired => "This bay is retired, so it gets no advice. Its history is kept."
    :retired => "This pest is retired, so it gets no advice. Its history is kept."
  }
}

pub view Checklist(pest: PestProgress, is_bay_retired: Bool, today: Date) {
  advice = pest.advice

  <div class="card stack {advice.status.name}">
    <p class="conclusion toned">{conclusion(pest, is_bay_retired)}</p>
    if not pest.trail.weeks.is_empty() and advice.status is not :retired {
      <dl>
        <Question
          text="Are {pest.name} rising?"
          answer={if advice.trend is :unknown { none } else { advice.trend is :rising }}
        >
          {wording.trend_sentence(pest)}
          if pest.trail.full_weeks is [earlier, latest] {
            " That's from the week of {short_date(earlier.monday)} to that of {short_date(latest.monday)}."
          }
        </Question>
        <Question
          text="Are {pest.predator} too few?"
          answer={if pest.trail.full_weeks.is_empty() { none } else { advice.exceeds_ratio }}
        >
          match pest.trail.full_weeks.last() {
            some(latest) => "{wording.ratio_sentence(pest, latest)}"
            none => "A week needs {pest.limits.min_leaves.with_commas()} leaves to tell."
          }
        </Question>
        <WaitQuestion pest={pest} today={today}/>
      </dl>
      if wording.leaves_notice(pest, today) is some(notice) { <p>{notice}</p> }
      if wording.thin_warning(pest, today) is some(warning) {
        <p class="warning">{warning}</p>
      }
      if wording.fresh_count_request(pest, today) is some(request) {
        <p class="warning">{request}</p>
      }
      <p class="guide">
        "On the chart, a healthy path climbs, bends to the right as predators catch up, and then drops. That bend is the corner."
      </p>
    } else if advice.days_to_wait > 0 {
      <dl><WaitQuestion pest={pest} today={today}/></dl>
    }
  </div>
}

view WaitQuestion(pest: PestProgress, today: Date) {
  <Question text="Is it in a waiting period?" answer={pest.advice.days_to_wait > 0}>
    {wording.last_release_affecting_crop(pest, today)}
  </Question>
}

// `answer` is none if it's too soon to tell.
view Question(text: Str, answer: Bool?, children: view()) {
  <div>
    <dt>{text}</dt>
    <dd class="answer">
      match answer {
        some(true) => "Yes"
        some(false) => "No"
        none => "Too soon"
      }
    </dd>
    <dd class="why">children()</dd>
  </div>
}
