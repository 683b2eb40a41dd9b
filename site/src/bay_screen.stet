// One bay, with each pest's chart, the reasons for its advice, and the records behind them.
import icons { Icon }
import locale
import widgets/tabs
import ../../share/pooling { Week }
import ../../src/account
import ../../src/counts { ListedCount }
import ../../src/pest_progress { PestProgress }
import ../../src/progress { BayProgress, History, Span }
import ../../src/releases { ListedRelease }
import ./checklist { Checklist }
import ./correction_dialog { CorrectionDialog }
import ./count_table { CountTable }
import ./crop_date { CropDate }
import ./layout { Shell }
import ./path_chart { ChartKey, PathChart }
import ./release_form { RecordRelease }
import ./release_table { ReleaseTable }
import ./status_badge { StatusBadge, StatusIcon }
import ./week_table { WeekTable }
import ./wording

table Records | label: Str {
  weeks       | "Pooled weeks"
  counts      | "Counts"
  releases    | "Releases"
}

view BayScreen(
  id: Text,
  edit pest: Int? = none,
  edit span: Span = :quarter,
  edit show: Records = :weeks,
) at "/bays/{id}" in Shell {
  live me = await Server.account.me()
  live released = await Server.releases.list(id)
  live history = await Server.progress.history(id, @span)
  live bay = @history.bay

  // A retired pest is only offered where it has some history, in any crop.
  live offered = @bay.pests.filter(it => {
    @history.lists.has_pest_in_use(it.id)
      or not it.trail.weeks.is_empty()
      or @history.earlier[it.id].is_counted
  })

  live shown = @offered.first_where(it => it.id == @pest) else opening(@bay, @offered)

  // Other people's changes redraw the tabs and the lists, so a correction is kept outside those.
  var correcting: ListedCount? = none

  <title>{@bay.name}</title>
  <header>
    <div class="row title"><h1>{@bay.name}</h1><StatusBadge status={@bay.status}/></div>
    if @bay.status is not :retired {
      <a class="button" href="/count?bay={id}"><Icon name={icons.leaf}/>"Report a count"</a>
      if @me.is_grower {
        <RecordRelease bay={@bay} lists={@history.lists} today={@history.today}/>
      }
    }
  </header>
  <CropDate
    bay={@bay}
    began={@history.crop_began}
    today={@history.today}
    is_grower={@me.is_grower}
  />
  <PestTabs offered={@offered} shown_id={@shown.id} on.select={@pest = value}>
    <PestPanel
      history={@history}
      pest={@shown}
      released={@released}
      is_grower={@me.is_grower}
      span={edit @span}
      show={edit @show}
      on.correct={@correcting = value}
    />
  </PestTabs>
  if @correcting is some(count) {
    <CorrectionDialog
      key={count.id}
      count={count}
      lists={@history.lists}
      on.close={@correcting = none}
    />
  }
}

// In a retired bay, the first pest is as urgent as any, and it may not be offered.
fn opening(bay: BayProgress, offered: [PestProgress]) -> PestProgress {
  if bay.status is :retired { offered[0] } else { bay.pests[bay.most_urgent] }
}

// Puts a tab for each pest above the children, unless there's only one to choose from.
view PestTabs(offered: List<PestProgress>, shown_id: Int, on.select: Int, children: view()) {
  if offered.size > 1 {
    <tabs.Tabs
      id="pests"
      class="pest-tabs"
      aria-label="Pests"
      items={offered.map(it => it.id)}
      selected={shown_id}
      on.select={on.select(value)}
    >
      view label(pest_id) {
        if offered.first_where(it => it.id == pest_id) is some(pest) { <PestLabel pest={pest}/> }
      }
    </tabs.Tabs>
    <tabs.Panel id="pests" class="stack details">children()</tabs.Panel>
  } else {
    children()
  }
}

view PestLabel(pest: PestProgress) {
  status = pest.advice.status

  <span class="pest-label {status.name}">
    <span>{pest.name}</span>
    " "
    <small><StatusIcon status={status}/>{wording.label(status)}</small>
  </span>
}

// One pest's chart, its advice and the records behind them.
view PestPanel(
  history: History,
  pest: PestProgress,
  released: List<ListedRelease>,
  is_grower: Bool,
  edit span: Span,
  edit show: Records,
  on.correct: ListedCount,
) {
  live weeks = history.earlier[pest.id].weeks + pest.trail.weeks

  <div class="summary">
    <ChartCard pest={pest} weeks={@weeks} bay={history.bay.name} span={edit @span}/>
    <Checklist pest={pest} is_bay_retired={history.bay.status is :retired} today={history.today}/>
  </div>
  <tabs.Tabs
    id="records"
    aria-label="Records"
    items={Records.all}
    selected={@show}
    on.select={@show = value}
  >
    view label(records) { {records.label} }
  </tabs.Tabs>
  <tabs.Panel id="records" class="stack">
    match @show {
      :weeks => <WeekTable pest={pest} weeks={@weeks}/>
      :counts => <CountTable
        counts={history.counts}
        lists={history.lists}
        pest_id={pest.id}
        place={wording.place(pest)}
        on.correct={on.correct(value)}
      />
      :releases => <ReleaseTable releases={released} is_grower={is_grower}/>
    }
  </tabs.Panel>
}

table span_label(span: Span) -> Str {
  :quarter    => "13 weeks"
  :half_year  => "26 weeks"
  :everything => "All"
}

view ChartCard(pest: PestProgress, weeks: List<Week>, bay: Str, edit span: Span) {
  <div class="card stack">
    // A new crop may have no weeks, and "All" is then the way to the earlier ones.
    if not weeks.is_empty() or pest.crop_began is not none {
      <div class="row">
        <h2>
          "Week by week"
          if weeks.first() is some(first) { ", since {locale.date(first.monday)}" }
        </h2>
        <div class="segmented end" role="group" aria-label="Counted weeks to show">
          for choice in Span.all {
            <button aria-pressed={choice == @span} on.click={@span = choice}>
              {span_label(choice)}
            </button>
          }
        </div>
      </div>
    }
    if weeks.is_empty() {
      scope = if pest.crop_began is none { "" } else { " in this crop" }
      <p class="empty">
        "The path of {pest.name} will be drawn here once they've been counted{scope}."
      </p>
    } else {
      <PathChart pest={pest} weeks={weeks} bay={bay} is_large/>
      <ChartKey limit={pest.limits.pests_per_predator}/>
    }
  </div>
}
