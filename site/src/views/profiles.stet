// The kept casts as profiles, with a chart for each requested variable.
import icons { Icon }
import ../cast { Variable }
import ../comparison
import ../curves
import ../finder
import ../wording
import ./depth_plot { DepthPlot, Spot, value_marks }

// An element for each of thousands of lines would be slow, so they share this many paths. Where
// those overlap the ink builds up, which shows where the casts agree.
const bundle_count = 40

var wanted_depth = 300
var pointed: Size? = none

live highlighted = finder.kept.first_where(index => index == @pointed)
live range = finder.asked.range
live depth = @wanted_depth.clamp(@range.top, @range.bottom)

pub view Profiles() {
  <section class="profiles">
    <header class="section-head">
      <h2>"Compare the profiles"</h2>
      <label class="reader">
        <span>"Values at " <b>{wording.meters(@depth)}</b></span>
        <input
          type="range"
          aria-label="Depth to read"
          min={@range.top}
          max={@range.bottom}
          value={@depth}
          on.input={@wanted_depth = value}
        />
      </label>
    </header>
    <Picks/>
    <div class="charts">
      for variable in finder.asked.variables { <Chart variable={variable}/> }
    </div>
  </section>
}

view Picks() {
  <div class="picks" tabindex="-1">
    for pick in comparison.picks {
      cast = finder.casts[pick.index]
      <button
        class="small key pick-{pick.color}"
        aria-label="Remove {cast.name}"
        on.click={comparison.toggle(pick.index)}
      >
        "{cast.name}, {wording.date(cast.date)}"
        <Icon name={icons.x}/>
      </button>
    }
    if comparison.picks.is_empty() {
      <p class="caption">
        "Each line is a cast that's kept. Click one, or tick it in the table, to pick it out."
      </p>
    }
  </div>
}

view Chart(variable: Variable) {
  live traces = finder.kept.map(index => curves.trace_of(finder.casts[index], variable, @range))
  live limits = curves.limits(@traces.flat_map(knots => knots.map(knot => knot.value)))
  live bundles = bundle(@traces)
  live median = curves.median_trace(finder.casts, finder.kept, variable, @range)

  // Finds the line that's nearest to the pointer, if any is close.
  fn line_near(spot: Spot) -> Size? {
    distances = finder.kept.filter_map(
      index => curves.cast_value(finder.casts[index], variable, spot.depth)
        .map(value => (index, (value - spot.x).abs()))
    )
    (index, distance) = try distances.min_by(it => it.1)
    if distance <= 0.04 * (@limits.1 - @limits.0) { index } else { none }
  }

  fn point_at(spot: Spot?) {
    @pointed = if spot is some(inside) { line_near(inside) } else { none }
    @wanted_depth = spot?.depth else @wanted_depth
  }

  <figure class="chart-{variable.name}">
    <figcaption><b>{variable.label}</b>" {variable.unit}"</figcaption>
    <DepthPlot
      label="{variable.label} profiles of {wording.casts(finder.kept.size)}"
      range={@range}
      low={@limits.0}
      high={@limits.1}
      marks={value_marks(@limits.0, @limits.1, finder.splits_in_range)}
      splits={finder.splits_in_range}
      highlighted={@highlighted}
      on.point={point_at(value)}
      on.choose={if finder.kept.has(value) { comparison.toggle(value) }}
    >
      for i, lines in @bundles key i { <path class="bundle" d={lines}/> }
      <path class="median" d={curves.path(@median)}/>
      if @highlighted is some(index) {
        <path class="pointed" d={line_of(index, variable)}/>
      }
      for pick in comparison.picks {
        <path class="picked pick-{pick.color}" d={line_of(pick.index, variable)}/>
      }
      <path class="cursor" d="M{@limits.0} {@depth}H{@limits.1}"/>
    </DepthPlot>
    <Readout variable={variable}/>
  </figure>
}

view Readout(variable: Variable) {
  <ul class="readout">
    if curves.median_at(finder.casts, finder.kept, variable, @depth) is some(median) {
      <li class="key median">
        "Median at {wording.meters(@depth)} " <b>{wording.value(variable, median)}</b>
      </li>
    }
    for pick in comparison.picks {
      cast = finder.casts[pick.index]
      amount = curves.cast_value(cast, variable, @depth) else continue
      <li class="key pick-{pick.color}">"{cast.name} " <b>{wording.value(variable, amount)}</b></li>
    }
  </ul>
}

fn line_of(index: Size, variable: Variable) -> Text {
  curves.path(curves.trace_of(finder.casts[index], variable, @range))
}

fn bundle(traces: [List<curves.Knot>]) -> List<Text> {
  var bundles = List.filled(min(bundle_count, traces.size), Text(""))
  for i, knots in traces { bundles[i % bundle_count].add(curves.path(knots)) }
  bundles
}
