// The side panel, where she says what she needs.
import icons { Icon }
import widgets/dialog
import widgets/range_slider { Range }
import ../cast { Variable }
import ../cruises { deepest }
import ../ends { Ends }
import ../finder
import ../presses
import ../profile { Span }
import ../wording
import ./band_controls { BandControls }
import ./month_dial { MonthDial }
import ./number_field { NumberField }
import ./thinning_controls { ThinningControls }
import ./year_fields { YearFields }

type Top = Int where 0 <= it < deepest
type Bottom = Int where 0 < it <= deepest

const depth_step = 10

live depths = Ends { low: finder.asked.range.top, high: finder.asked.range.bottom }

// A phone has no room beside the map, so there the controls are in a sheet.
pub view Controls() {
  var is_sheet_open = false

  <aside aria-label="Search"><Fields/></aside>
  <button class="primary opener" on.click={@is_sheet_open = true}>
    <Icon name={icons.sliders_horizontal}/>"Change the search"
  </button>
  if @is_sheet_open {
    <dialog.Sheet side={:bottom} aria-label="Search" on.close={@is_sheet_open = false}>
      <Fields/>
      <button class="primary closer" on.click={@is_sheet_open = false}>
        "Show {wording.casts(finder.kept.size)}"
      </button>
    </dialog.Sheet>
  }
}

view Fields() {
  <div class="fields">
    <MonthDial/>
    <YearFields/>
    <Variables/>
    <DepthRange/>
    <BandControls/>
    <ThinningControls/>
  </div>
}

view Variables() {
  <fieldset>
    <legend>"Variables, at least one"</legend>
    <div class="pair">
      for variable in Variable.all {
        <label>
          <input
            type="checkbox"
            checked={finder.asked.variables.has(variable)}
            disabled={finder.asked.variables == [variable]}
            on.change={finder.toggle_variable(variable)}
          />
          {variable.label}
        </label>
      }
    </div>
  </fieldset>
}

view DepthRange() {
  live top: Top = finder.asked.range.top
  live bottom: Bottom = finder.asked.range.bottom
  live stops = Range {
    low: @top / depth_step * depth_step,
    high: @bottom.ceil_div(depth_step) * depth_step,
  }

  var thumbs = @stops

  task follow_search {
    restart on @stops

    @thumbs = @stops
  }

  // A depth that was typed between two stops is kept until its own thumb moves.
  action slide() {
    queue if running

    (slid, was) = (copy @thumbs, copy @stops)
    await presses.enter_now()
    low = if slid.low == was.low { @top } else { slid.low }
    high = if slid.high == was.high { @bottom } else { slid.high }
    thumb = if low == @top { "deep end" } else { "shallow end" }
    if low < high {
      finder.set_range(Span { top: low, bottom: high }, gesture: presses.gesture_on(thumb))
    } else {
      @thumbs = @stops
    }
  }

  <fieldset>
    <legend>"Depth range"</legend>
    <div class="pair">
      <NumberField
        caption="From"
        label="From depth"
        number={@top}
        least={0}
        most={deepest - 1}
        unit={:meters}
        on.enter={set_depths(@depths.with_low(value, deepest))}
      />
      <NumberField
        caption="To"
        label="To depth"
        number={@bottom}
        least={1}
        most={deepest}
        unit={:meters}
        on.enter={set_depths(@depths.with_high(value, 0))}
      />
    </div>
    <range_slider.Slider
      aria-label="Depth range"
      low_label="Shallow end"
      high_label="Deep end"
      max={deepest}
      step={depth_step}
      value={edit @thumbs}
      on.input={slide()}
    />
  </fieldset>
}

fn set_depths(ends: Ends) {
  finder.set_range(Span { top: Top(ends.low), bottom: Bottom(ends.high) })
}
