// Where someone reports a count, and sees which bays are left to count this week.
import drafts
import editing { Draft }
import icons { Icon }
import locale
import time { Date }
import widgets/toasts
import ../../share/limits { MinLeaves }
import ../../share/lists { Lists }
import ../../share/reports { Report }
import ../../src/counts { PestWeek, Round, Stop }
import ./count_fields { add_tallies, CountFields }
import ./figures { leaves_text, per_leaf, short_date }
import ./layout { Shell }

// A link can say which `bay` the form begins with. That lasts for one count, since the worker then
// walks on to another bay.
view CountScreen(edit bay: Text = "") at "/count" in Shell {
  live round = await Server.counts.round()

  <title>"Report a count"</title>
  <h1>"Report a count"</h1>
  if @round.stops.is_empty() {
    <p class="empty">"There's nothing to count until the grower has listed the bays."</p>
  } else {
    <div class="columns spaced">
      <div><CountForm round={@round} first_bay={@bay} on.save={@bay = ""}/></div>
      <RoundList round={@round}/>
    </div>
  }
}

view CountForm(round: Round, first_bay: Str, on.save) {
  var draft = Draft<Report>.blank().preset((edit new) => {
    new.day.set(round.today)
    add_tallies(edit new, round.lists)
    if round.stops.any(stop => stop.bay_id == first_bay) { new.bay_id.set(first_bay) }
  })

  <form
    class="card"
    edits={edit @draft}
    key={1}
    on.submit={
      bay_id = @draft.bay_id.text()
      await Server.counts.add(form)
      form.reset()
      await on.save()
      name = round.stops.first_where(stop => stop.bay_id == bay_id)?.name else "the bay"
      toasts.show("Your count for {name} is saved.", kind: :success)
    }
  >
    <CountFields draft={edit @draft} round={round}/>
    <drafts.Autosave name="count"/>
    <EarlierDayWarning day={@draft.day.value()} today={round.today}/>
    <button class="primary">"Save count"</button>
  </form>
}

// A form that has been begun keeps its day, and only the worker knows whether that's still right.
view EarlierDayWarning(day: Date?, today: Date) {
  dated = day else return
  days_ago = time.days_between(dated, today)

  if days_ago > 0 {
    <p class="alert warning" role="status">
      "This count is dated {days_ago.with_noun("day", "days")} ago. If you counted today, change the day."
    </p>
  }
}

fn lacks_leaves(pest: PestWeek, min_leaves: MinLeaves) -> Bool {
  not (pest.week is some(week) and week.is_full(min_leaves))
}

fn is_done(stop: Stop, min_leaves: MinLeaves) -> Bool {
  claim result == every pest in stop.pests { (pest.week?.leaves else 0) >= min_leaves }

  not stop.pests.any(pest => lacks_leaves(pest, min_leaves))
}

view RoundList(round: Round) {
  counted = round.stops.count(stop => is_done(stop, round.min_leaves))

  <div class="stack round">
    <hgroup>
      <h2>"Week of {short_date(round.today.monday())}"</h2>
      <p>"{counted} of {round.stops.size.with_noun("bay", "bays")} counted"</p>
    </hgroup>
    <progress aria-label="Bays counted" value={counted} max={round.stops.size}></progress>
    <ul class="list">
      for stop in round.stops {
        <StopRow stop={stop} lists={round.lists} min_leaves={round.min_leaves}/>
      }
    </ul>
  </div>
}

view StopRow(stop: Stop, lists: Lists, min_leaves: MinLeaves) {
  done = is_done(stop, min_leaves)
  lacking =
    stop.pests.filter(pest => lacks_leaves(pest, min_leaves)).map(pest => lists.pests[pest.id].name)

  <li class.done={done}>
    <Icon name={if done { icons.circle_check } else { icons.circle_dashed }}/>
    <div>
      <a href="/bays/{stop.bay_id}?show=counts">{stop.name}</a>
      if stop.pests.all(pest => pest.week is none) { <small>"Not counted yet"</small> }
      if not done and stop.pests.size > 1 {
        <small class="lacking">"Still needs leaves for {locale.list(lacking)}"</small>
      }
      for pest in stop.pests {
        week = pest.week else continue
        <div class="pest">
          <small>
            "{lists.pests[pest.id].name}: {leaves_text(week, min_leaves)}, by {locale.list(pest.counters)}"
          </small>
          <p class="found">
            <span>"{per_leaf(week.pests_per_leaf())} pests per leaf"</span>
            <span>"{per_leaf(week.predators_per_leaf())} predators per leaf"</span>
          </p>
        </div>
      }
    </div>
  </li>
}
