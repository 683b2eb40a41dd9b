// One bay's chart, the reasons for its advice, and the records behind them.
import icons { Icon }
import locale
import widgets/tabs
import ../../src/account
import ../../src/pest_progress { PestProgress }
import ../../src/progress { Span }
import ../../src/releases
import ./checklist { Checklist }
import ./count_table { CountTable }
import ./layout { Shell }
import ./path_chart { ChartKey, PathChart }
import ./release_form { RecordRelease }
import ./release_table { ReleaseTable }
import ./status_badge { StatusBadge }
import ./week_table { WeekTable }

table Records | label: Str {
  weeks       | "Pooled weeks"
  counts      | "Counts"
  releases    | "Releases"
}

view BayScreen(
  id: Text,
  edit span: Span = :quarter,
  edit show: Records = :weeks,
) at "/bays/{id}" in Shell {
  live me = await Server.account.me()
  live released = await Server.releases.list(id)
  live history = await Server.progress.history(id, @span)
  live bay = @history.bay
  live pest = @bay.pests[@bay.most_urgent]

  <title>{@bay.name}</title>
  <header>
    <div class="row title"><h1>{@bay.name}</h1><StatusBadge status={@bay.status}/></div>
    if @bay.status is not :retired {
      <a class="button" href="/count?bay={id}"><Icon name={icons.leaf}/>"Report a count"</a>
      if @me.is_grower {
        <RecordRelease bay={@bay} lists={@history.lists} today={@history.today}/>
      }
    }
  </header>
  <div class="summary">
    <ChartCard pest={@pest} bay={@bay.name} span={edit @span}/>
    <Checklist pest={@pest} is_bay_retired={@bay.status is :retired} today={@history.today}/>
  </div>
  <tabs.Tabs
    id="records"
    aria-label="Records"
    items={Records.all}
    selected={@show}
    on.select={@show = value}
  >
    view label(records) { {records.label} }
  </tabs.Tabs>
  <tabs.Panel id="records" class="stack">
    match @show {
      :weeks => <WeekTable pest={@pest}/>
      :counts => <CountTable counts={@history.counts} lists={@history.lists} pest_id={@pest.id}/>
      :releases => <ReleaseTable releases={@released} is_grower={@me.is_grower}/>
    }
  </tabs.Panel>
}

table span_label(span: Span) -> Str {
  :quarter    => "13 weeks"
  :half_year  => "26 weeks"
  :everything => "All"
}

view ChartCard(pest: PestProgress, bay: Str, edit span: Span) {
  <div class="card stack">
    if pest.trail.weeks.first() is some(first) {
      <div class="row">
        <h2>"Week by week, since {locale.date(first.monday)}"</h2>
        <div class="segmented end" role="group" aria-label="Counted weeks to show">
          for choice in Span.all {
            <button aria-pressed={choice == @span} on.click={@span = choice}>
              {span_label(choice)}
            </button>
          }
        </div>
      </div>
      <PathChart pest={pest} bay={bay} is_large/>
      <ChartKey limit={pest.limits.pests_per_predator}/>
    } else {
      <p class="empty">"The path of {pest.name} will be drawn here once they've been counted."</p>
    }
  </div>
}
