// The answer in a sentence, and where the other casts were lost.
import ../finder
import ../outcomes { Outcome }
import ../wording

pub view Headline() {
  live funnel = finder.funnel

  <hgroup class="headline">
    <h2 aria-live="polite">
      if @funnel.listed == 0 {
        "The catalog lists no such casts."
      } else {
        "The catalog lists {wording.casts(@funnel.listed)}. "
        <strong>
          match @funnel.qualifying {
            0 => "None holds up."
            1 => "1 holds up."
            else => "{@funnel.qualifying.with_commas()} hold up."
          }
        </strong>
      }
    </h2>
    <p>{wording.question(finder.asked)}</p>
  </hgroup>
}

// Each step's bar has the map's color for the casts that got no further, so this is its legend too.
pub view FunnelSteps() {
  live funnel = finder.funnel

  <div class="funnel">
    <h3>"Of {wording.casts(finder.casts.size)}"</h3>
    <ol>
      <Step outcome={:out_of_season} count={@funnel.in_region} label="In the region"/>
      <Step outcome={:unlisted} count={@funnel.in_season} label="In season"/>
      <Step
        outcome={:falls_short}
        count={@funnel.listed}
        label="Listed with your variables, and deep enough"
      />
      <Step outcome={:gappy} count={@funnel.spanning} label="Good readings reach both depths"/>
      <Step
        outcome={if finder.thinned_by.is_on { :thinned } else { :kept }}
        count={@funnel.qualifying}
        label="No gap over {wording.meters(finder.asked.max_gap)}"
      />
      if finder.thinned_by.is_on {
        <Step outcome={:kept} count={@funnel.kept} label="Best of its area and year"/>
      }
    </ol>
  </div>
}

view Step(outcome: Outcome, count: Int, label: Str) {
  live percent = 100.0 * F64(count) / F64(max(1, finder.funnel.in_region))

  <li class="is-{outcome.name}">
    <span>{label}</span>
    <b>{count.with_commas()}</b>
    <div class="track"><div style.width="{@percent}%"></div></div>
  </li>
}
