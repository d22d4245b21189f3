// The first and last years of the search, either of which may be left empty.
import widgets/toasts
import ../finder
import ../period { Period, Year, earliest_year, latest_year }
import ../wording
import ./number_field { NumberField }

live chosen = finder.asked.years

pub view YearFields() {
  live crossing = finder.asked.season.crossing()

  <fieldset class="years">
    // The note has no line of its own, so setting a year moves nothing below it.
    <legend>
      "Years "
      if @crossing is some(crossing) and (@chosen.first else @chosen.last) is some(year) {
        <small>"{year} is {wording.months_in(year, crossing)}"</small>
      }
    </legend>
    <div class="ends">
      <YearField label="First year" year={@chosen.first} on.enter={set_first(value)}/>
      <YearField label="Last year" year={@chosen.last} on.enter={set_last(value)}/>
    </div>
  </fieldset>
}

view YearField(label: Str, year: Year?, on.enter: Year?) {
  <NumberField
    caption={label}
    label={label}
    number={year}
    least={earliest_year}
    most={latest_year}
    unit={:years}
    is_optional={true}
    on.enter={on.enter(Year(value))}
    on.clear={on.enter(none)}
  />
}

fn set_first(first: Year?) {
  set_years(first, @chosen.last, "First year: It can't be after the last year.")
}

fn set_last(last: Year?) {
  set_years(@chosen.first, last, "Last year: It can't be before the first year.")
}

fn set_years(first: Year?, last: Year?, refusal: Str) {
  match Period.between(first, last) {
    some(years) => finder.set_years(years)
    none => toasts.show(refusal, kind: :error)
  }
}
