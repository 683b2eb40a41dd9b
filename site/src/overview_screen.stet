// The first screen, which shows every bay in use, with those that most need help first.
import icons { Icon }
import locale
import time { Date }
import ../../share/limits { Ratio }
import ../../share/lists { Lists }
import ../../src/account
import ../../src/progress { BayProgress, Overview }
import ./figures { short_date }
import ./getting_started { GettingStarted }
import ./layout { Shell }
import ./path_chart { ChartKey, PathChart }
import ./release_form { RecordRelease }
import ./status_badge { StatusBadge, StatusIcon }
import ./wording

view OverviewScreen() at "/" in Shell {
  live me = await Server.account.me()
  live overview = await Server.progress.overview()

  <title>"Are the Good Bugs Winning?"</title>
  <Headline overview={@overview}/>
  if @overview.bays.is_empty() { <GettingStarted is_grower={@me.is_grower}/> }
  if @overview.bays.any(bay => not bay.pests[bay.most_urgent].trail.weeks.is_empty()) {
    <ChartKey limit={shared_ratio(@overview.lists)}/>
  }
  <div class="bays">
    for bay in @overview.bays.sorted_by(bay => Int(bay.status)) {
      <BayCard bay={bay} lists={@overview.lists} today={@overview.today} is_grower={@me.is_grower}/>
    }
  </div>
}

// Returns none unless every pest in use has the same ratio.
fn shared_ratio(lists: Lists) -> Ratio? {
  ratios = lists.pests_in_use().map(id => lists.pests[id].ratio)
  if ratios.all(ratio => ratio == ratios[0]) { ratios[0] } else { none }
}

view Headline(overview: Overview) {
  recommendations = wording.recommendations(overview.bays, overview.lists)

  <div class="headline">
    <div>
      <h1>
        <small>"Are the good bugs winning? "</small>
        {wording.verdict(overview.bays.map(bay => bay.status))}
      </h1>
      <p>
        "Week of {short_date(overview.today.monday())}. "
        if recommendations.is_empty() {
          "No release is recommended."
        } else {
          <strong>{recommendations.join(" ")}</strong>
        }
      </p>
    </div>
    if not overview.bays.is_empty() {
      <a class="button primary" href="/count"><Icon name={icons.leaf}/>"Report a count"</a>
      <Houses bays={overview.bays}/>
    }
  </div>
}

// The bays side by side, as they stand in the greenhouse.
view Houses(bays: List<BayProgress>) {
  longest_name = bays.map(bay => bay.name.char_count()).max() else return

  <ul
    class="houses"
    aria-label="Every bay"
    style.--count={bays.size}
    style.--longest-name={longest_name}
  >
    for bay in bays {
      status = bay.status
      <li>
        <a
          class="toned {status.name}"
          href="/bays/{bay.id}"
          aria-label="{bay.name}: {wording.label(status)}"
        >
          <StatusIcon status={status}/>
          <span>{bay.name}</span>
        </a>
      </li>
    }
  </ul>
}

view BayCard(bay: BayProgress, lists: Lists, today: Date, is_grower: Bool) {
  (status, pest) = (bay.status, bay.pests[bay.most_urgent])

  <article class="card bay {status.name}" aria-label={bay.name}>
    <header>
      <h2><a href="/bays/{bay.id}">{bay.name}</a></h2>
      <StatusBadge status={status}/>
    </header>
    <dl class="pests">
      for listed in bay.pests {
        <div class={listed.advice.status.name} class.charted={listed.id == pest.id}>
          <dt>{listed.name}</dt>
          <dd><StatusIcon status={listed.advice.status}/>{wording.label(listed.advice.status)}</dd>
        </div>
      }
    </dl>
    if not pest.trail.weeks.is_empty() {
      <PathChart pest={pest} weeks={pest.trail.weeks} bay={bay.name}/>
    }
    <ul class="reasons">
      <li>{wording.trend_sentence(pest)}</li>
      if pest.trail.full_weeks.last() is some(latest) {
        <li>{wording.ratio_sentence(pest, latest)}</li>
      }
      for notice, names in wording.leaves_notices(bay, today) {
        <li>"{locale.list(names)}: {notice}"</li>
      }
      if wording.thin_warning(pest, today) is some(warning) {
        <li class="warning">{warning}</li>
      }
      if pest.advice.days_to_wait > 0 {
        <li>{wording.last_release_affecting_crop(pest, today)}</li>
      }
      for request, names in wording.fresh_count_requests(bay, today) {
        <li class="warning">"{locale.list(names)}: {request}"</li>
      }
    </ul>
    <footer>
      <a class="button small" href="/count?bay={bay.id}" aria-label="Count {bay.name}">"Count"</a>
      if is_grower {
        <RecordRelease bay={bay} lists={lists} today={today} is_small/>
      }
    </footer>
  </article>
}
