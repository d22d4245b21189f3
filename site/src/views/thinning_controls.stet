import ../finder
import ../thinning { Thinning, YearKind, area_sizes }
import ../wording

pub view ThinningControls() {
  live chosen = finder.thinned_by

  <fieldset>
    <legend>"Thinning"</legend>
    <label>
      <input
        type="checkbox"
        role="switch"
        checked={@chosen.is_on}
        on.change={finder.set_thinning(Thinning { ..@chosen, is_on: checked })}
      />
      "Keep the best per area and year"
    </label>
    if @chosen.is_on {
      <div class="segmented" role="group" aria-label="Size of an area">
        for area_size in area_sizes {
          <button
            class="small"
            aria-pressed={@chosen.area_size == area_size}
            on.click={finder.set_thinning(Thinning { ..@chosen, area_size })}
          >
            "{area_size}°"
          </button>
        }
      </div>

      // The two ways of counting years only differ for a season that crosses New Year.
      if finder.asked.season.crossing() is some(crossing) {
        <div class="segmented" role="group" aria-label="When a year begins">
          for year_kind in YearKind.all {
            <button
              class="small"
              aria-pressed={@chosen.year_kind == year_kind}
              on.click={finder.set_thinning(Thinning { ..@chosen, year_kind })}
            >
              if year_kind == :season {
                "Years from {wording.month(crossing.first)}"
              } else {
                "Calendar years"
              }
            </button>
          }
        </div>
      }
      <small class="muted">
        if finder.asked.bands.is_split() {
          "The best cast is the one whose worst gap is the smallest share of its limit, "
        } else {
          "The best cast is the one whose widest gap is smallest, "
        }
        "and then the one with most good readings."
      </small>
    }
  </fieldset>
}
