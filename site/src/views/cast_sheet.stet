// One cast's whole record, with the readings that failed their checks too.
import icons { Icon }
import widgets/dialog
import ../cast { Cast, Variable }
import ../comparison
import ../curves
import ../finder
import ../holes { explain, holes_in }
import ../profile { Flag, Profile, Reading, Span }
import ../wording
import ./depth_plot { DepthPlot, HoleBand, value_marks }

var opened: Size? = none

pub fn open(index: Size) { @opened = index }

pub view CastSheet() {
  index = @opened else return
  cast = finder.casts[index]

  <dialog.Dialog class="cast-sheet" aria-label="Cast {cast.name}" on.close={@opened = none}>
    <header class="section-head">
      <h2>"Cast {cast.name}"</h2>
      <button class="ghost icon" aria-label="Close" on.click={@opened = none}>
        <Icon name={icons.x}/>
      </button>
    </header>
    <p class="caption">
      "RV {cast.ship} · {wording.date(cast.date)} · {wording.position(cast.position)} · "
      "lowered to {wording.meters(cast.lowered_to)}"
    </p>
    <VerdictBanner index={index}/>
    <div class="records">
      for variable in finder.asked.variables {
        profile = cast.profiles.get(variable) else continue
        <Record cast={cast} variable={variable} profile={profile}/>
      }
    </div>
    <div class="row">
      <span class="key is-kept">"Good reading"</span>
      <span class="key flagged">"Didn't pass"</span>
      <span class="key wanted">"Your depths"</span>
      <span class="key is-gappy">"Gap too wide"</span>
      <span class="key is-falls_short">"Missed by the good readings"</span>
    </div>
  </dialog.Dialog>
}

view VerdictBanner(index: Size) {
  live outcome = finder.cast_outcomes[index]
  live label = wording.verdict(finder.found.verdicts[index], @outcome == :kept)

  // This takes the focus when its control goes, as that does for another cast or after Back.
  <div class="verdict is-{@outcome.name}" tabindex="-1">
    <p><b>"{@label}. "</b>{explain(finder.casts[index], finder.asked)}</p>
    if @outcome == :kept {
      <label>
        <input
          type="checkbox"
          checked={comparison.is_picked(index)}
          on.change={comparison.toggle(index)}
        />
        "Compare it"
      </label>
    } else if @outcome == :thinned and finder.kept_in_place_of(index) is some(winner) {
      <button class="link" on.click={open(winner)}>
        "{finder.casts[winner].name} was kept instead"
      </button>
    }
  </div>
}

view Record(cast: Cast, variable: Variable, profile: Profile) {
  wanted = finder.asked.range
  (low, high) = curves.limits((profile.good + profile.flagged).map(reading => reading.value))
  whole = Span { top: 0, bottom: max(cast.lowered_to, wanted.bottom) }

  <figure class="record-{variable.name}">
    <figcaption>
      <b>{variable.label}</b>" {variable.unit}"<small>{tally(profile)}</small>
    </figcaption>
    <DepthPlot
      label="{variable.label} readings"
      range={whole}
      low={low}
      high={high}
      marks={value_marks(low, high, finder.splits_in_range)}
      splits={finder.splits_in_range}
    >
      <rect class="wanted" x={low} width={high - low} y={wanted.top} height={wanted.size()}/>
      for i, hole in holes_in(cast, finder.asked) key i {
        if hole.variable == variable { <HoleBand hole={hole} x={low} width={high - low}/> }
      }
      <path class="flagged" d={dots(profile.flagged)}/>
      <path class="hollow" d={dots(profile.flagged)}/>
      <path class="is-kept" d={dots(profile.good)}/>
    </DepthPlot>
  </figure>
}

fn dots(readings: [Reading]) -> Text {
  readings.map(reading => "M{reading.value.to_fixed(3)} {reading.depth}h0").join("")
}

fn tally(profile: Profile) -> Text {
  readings = profile.good + profile.flagged
  counts = Flag.all.map(flag => (flag, readings.count(reading => reading.flag == flag)))
  counts.filter(it => it.1 > 0).map(((flag, count)) => "{count} {flag.name}").join(", ")
}
