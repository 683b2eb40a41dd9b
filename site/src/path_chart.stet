// Draws a pest's weekly path in a bay, on a chart of pests against predators.
import locale
import ../../share/limits { Ratio }
import ../../share/pooling { Week }
import ../../src/pest_progress { PestProgress }
import ./figures { leaves_text, per_leaf, ratio_text, short_date }
import ./plot { Axis, Place, Plot, Point }

// A screen that has charts draws this once. It has their key, and the arrowhead that they share.
// `limit` is none if their ratios differ.
pub view ChartKey(limit: Ratio?) {
  <ul class="key">
    <li>
      <span class="swatch too-few"></span>
      if limit is some(ratio) {
        "Over {ratio_text(ratio)} pests per predator"
      } else {
        "Too few predators"
      }
    </li>
    <li><span class="swatch enough"></span>"Enough predators"</li>
    <li><span class="swatch earlier"></span>"Earlier week"</li>
    <li><span class="swatch latest"></span>"Latest week"</li>
    <li><span class="swatch thin"></span>"Thin week (too few leaves)"</li>
    <li><span class="swatch released"></span>"Release"</li>
  </ul>
  <svg class="shared" aria-hidden="true">
    <marker
      id="arrowhead"
      viewBox="0 0 10 10"
      refX="6"
      refY="5"
      markerWidth="5"
      markerHeight="5"
      orient="auto"
    >
      <path d="M0 0 L10 5 L0 10 L2.5 5 Z"/>
    </marker>
  </svg>
}

pub view PathChart(pest: PestProgress, weeks: List<Week>, bay: Str, is_large: Bool = false) {
  live drawn = plot.plot(
    weeks,
    pest.release_days,
    pest.limits.pests_per_predator,
    if is_large { 6 } else { 4 },
    pest.crop_began,
  )

  <figure class="chart {pest.advice.status.name}" class.large={is_large}>
    <span class="axis-title">"↑ {pest.name} per leaf"</span>
    <svg class="area" role="img" aria-label="The weekly path of {pest.name} in {bay}">
      <Zones limit_end={@drawn.limit_end}/>
      <Grid predators={@drawn.predators} pests={@drawn.pests}/>
      for i in 1..@drawn.points.size if @drawn.points[i].is_joined {
        <Step from={@drawn.points[i - 1].place} to={@drawn.points[i].place}/>
      }
      for i, point in @drawn.points key point.week.monday {
        <Dot pest={pest} point={point} is_latest={i == @drawn.points.size - 1}/>
      }
      if is_large { <EndLabels drawn={@drawn}/> }
    </svg>
    <span class="axis-title across">"{pest.predator} per leaf →"</span>
  </figure>
}

// A polygon can't be placed by percentages, so this is a square of its own that's stretched to fit.
view Zones(limit_end: Place) {
  (x, y) = (limit_end.x.to_fixed(1), limit_end.y.to_fixed(1))

  <svg viewBox="0 0 100 100" preserveAspectRatio="none">
    <rect class="enough" width="100" height="100"/>
    <polygon class="too-few" points="0,100 {x},{y} {x},0 0,0"/>
  </svg>
  <line class="limit" x1="0%" y1="100%" x2="{x}%" y2="{y}%"/>
}

view Grid(predators: Axis, pests: Axis) {
  for i in 0..=predators.steps {
    x = (100.0 * F64(i) / F64(predators.steps)).to_fixed(1)
    <line class="grid" x1="{x}%" x2="{x}%" y1="0%" y2="100%"/>
    <text class="tick across" x="{x}%" y="100%" dy="17">
      {locale.number(predators.step * F64(i))}
    </text>
  }
  for i in 0..=pests.steps {
    y = (100.0 - 100.0 * F64(i) / F64(pests.steps)).to_fixed(1)
    <line class="grid" x1="0%" x2="100%" y1="{y}%" y2="{y}%"/>
    <text class="tick up" x="0%" y="{y}%" dx="-9" dy="4">{locale.number(pests.step * F64(i))}</text>
  }
}

// The arrowhead is halfway along, where neither dot covers it. A short step has no room for one.
view Step(from: Place, to: Place) {
  (x, y) = (from.x.to_fixed(1), from.y.to_fixed(1))

  <line class="step" x1="{x}%" y1="{y}%" x2="{to.x.to_fixed(1)}%" y2="{to.y.to_fixed(1)}%"/>
  if (to.x - from.x).abs() + (to.y - from.y).abs() > 12.0 {
    <line
      class="arrow"
      x1="{x}%"
      y1="{y}%"
      x2="{((from.x + to.x) / 2.0).to_fixed(1)}%"
      y2="{((from.y + to.y) / 2.0).to_fixed(1)}%"
    />
  }
}

view Dot(pest: PestProgress, point: Point, is_latest: Bool) {
  min_leaves = pest.limits.min_leaves
  (week, x, y) = (point.week, point.place.x.to_fixed(1), point.place.y.to_fixed(1))
  found = "{per_leaf(week.pests_per_leaf())} {pest.name} and {per_leaf(week.predators_per_leaf())} {pest.predator}"
  is_thin = not week.is_full(min_leaves)
  thin_note: Text = if is_thin { ". Thin, with {leaves_text(week, min_leaves)}" } else { "" }

  if point.has_release { <circle class="released" cx="{x}%" cy="{y}%" r="10"/> }
  <circle
    class="dot"
    class.latest={is_latest}
    class.thin={is_thin}
    cx="{x}%"
    cy="{y}%"
    r={if is_latest { 7 } else { 4 }}
    data-tip="Week of {short_date(week.monday)}: {found} per leaf{thin_note}"
  />
}

// Only the path's two ends are dated, since more labels would run into each other.
view EndLabels(drawn: Plot) {
  last = drawn.points.last() else return
  first = drawn.points[0]

  if (first.place.x - last.place.x).abs() > 20.0 or (first.place.y - last.place.y).abs() > 8.0 {
    <DateLabel point={first}/>
  }
  <DateLabel point={last}/>
}

view DateLabel(point: Point) {
  is_on_left = point.place.x > 80.0

  <text
    class="date"
    x="{point.place.x.to_fixed(1)}%"
    y="{point.place.y.to_fixed(1)}%"
    dx={if is_on_left { -14 } else { 14 }}
    dy={if point.place.y > 95.0 { -6 } else { 14 }}
    text-anchor={if is_on_left { "end" } else { "start" }}
  >
    {short_date(point.week.monday)}
  </text>
}
