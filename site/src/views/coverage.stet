// Every listed cast side by side, with the holes that a catalog's summary hides.
import extra/data_table/pagination { Pagination }
import ../finder
import ../holes { explain, holes_in }
import ../wording
import ./cast_sheet
import ./depth_plot { DepthPlot, HoleBand, Spot }

const casts_per_page = 240

// With only a few casts, the columns would otherwise be as wide as doors.
const fewest_columns = 40

pub view Coverage() {
  var wanted_page = 1
  var pointed: Int? = none
  live page_count = max(1, finder.listed.size.ceil_div(casts_per_page))
  live page = min(@wanted_page, @page_count)
  live shown: List<Size> =
    finder.listed[(@page - 1) * casts_per_page..min(finder.listed.size, @page * casts_per_page)]
  live columns = max(fewest_columns, @shown.size)

  <section class="coverage">
    <header class="section-head">
      <h2>"What the catalog doesn't tell you"</h2>
      <div class="row">
        <span class="key is-kept">"Qualifies"</span>
        if finder.thinned_by.is_on { <span class="key is-thinned">"Thinned out"</span> }
        <span class="key is-covered">"Covered in part"</span>
        <span class="key is-gappy">"Gap over {wording.meters(finder.asked.max_gap)}"</span>
        <span class="key is-falls_short">"Missed by the good readings"</span>
      </div>
    </header>
    <DepthPlot
      label="Depth coverage of each listed cast"
      range={finder.asked.range}
      low={0.0}
      high={F64(@columns)}
      marks={year_marks(@shown, @columns)}
      on.point={@pointed = value.map(column_at)}
      on.choose={if @shown.get(column_at(value)) is some(index) { cast_sheet.open(index) }}
    >
      for column, index in @shown key index {
        <Column index={index} x={F64(column)} is_pointed={@pointed == column}/>
      }
    </DepthPlot>
    <p class="caption">
      if @pointed is some(column) and @shown.get(column) is some(index) {
        cast = finder.casts[index]
        <b>"{cast.name}, {wording.date(cast.date)}. "</b>
        {explain(cast, finder.asked)}
      } else {
        "Each stripe is one listed cast, in order of date. Click one to see its readings."
      }
    </p>
    if @page_count > 1 {
      <Pagination
        label="Pages of stripes"
        page={@page}
        page_count={@page_count}
        on.change={@wanted_page = value}
      />
    }
  </section>
}

view Column(index: Size, x: F64, is_pointed: Bool) {
  live holes = holes_in(finder.casts[index], finder.asked)

  <g class="stripe is-{finder.cast_outcomes[index].name}" class.pointed={is_pointed}>
    <rect
      class.is-covered={not @holes.is_empty()}
      x={x}
      width="0.8"
      y={finder.asked.range.top}
      height={finder.asked.range.size()}
    />
    for i, hole in @holes key i { <HoleBand hole={hole} x={x} width={0.8}/> }
  </g>
}

fn column_at(spot: Spot) -> Int { spot.x.floor().to_int_clamped() }

// Marks the first stripe of each year that's far enough from the last mark to be read.
fn year_marks(shown: [Size], columns: Int) -> List<(F64, Text)> {
  var marks = List<(F64, Text)>(), next_free = 0, last_year = 0
  for column, index in shown {
    year = finder.casts[index].date.year
    if column < next_free or year == last_year { continue }
    marks.push((F64(column), "{year}"))
    (next_free, last_year) = (column + columns / 9, year)
  }

  marks
}
