// The months go round a dial, so December and January are neighbors like any others.
import math { tau }
import ../finder
import ../season { Month, all_months }
import ../what_if
import ../wording

pub view MonthDial() {
  live counts = what_if.count_by_month(finder.casts, finder.asked)

  <fieldset>
    <legend>"Months"</legend>
    <div class="dial">
      for month in all_months { <MonthButton month={month} count={@counts[month - 1]}/> }
      <p>
        <b>{wording.months(finder.asked.season)}</b>
        <small>"Each month shows the casts that it would bring."</small>
      </p>
    </div>
  </fieldset>
}

view MonthButton(month: Month, count: Int) {
  live angle = tau * (F64(month) - 0.5) / 12.0

  <button
    class="plain"
    aria-label={wording.month(month)}
    aria-description={wording.casts(count)}
    aria-pressed={finder.asked.season.has(month)}
    style.left="{50.0 + 39.5 * @angle.sin()}%"
    style.top="{50.0 - 39.5 * @angle.cos()}%"
    on.click={finder.toggle_month(month)}
  >
    {wording.month(month)}
    <small>"{count}"</small>
  </button>
}
