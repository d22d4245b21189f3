// Every listed cast side by side, with the holes that a catalog's summary hides.
import browser
import page { rect }
import extra/data_table/pagination { Pagination }
import ../finder
import ../holes { explain, holes_in }
import ../wording
import ../year_marks { labeled_among, marks_of }
import ./cast_sheet
import ./depth_plot { DepthPlot, HoleBand, Spot }

const casts_per_page = 240

// With only a few casts, the columns would otherwise be as wide as doors.
const fewest_columns = 40

const pixels_between_labels = 4.0

pub view Coverage() {
  var wanted_page = 1
  var pointed: Size? = none
  live page_count = max(1, finder.listed.size.ceil_div(casts_per_page))
  live page = min(@wanted_page, @page_count)
  live shown: List<Size> =
    finder.listed[(@page - 1) * casts_per_page..min(finder.listed.size, @page * casts_per_page)]
  live highlighted = @shown.first_where(index => index == @pointed)
  live columns = max(fewest_columns, @shown.size)

  // This is how much of the plot's width a year's label needs. However wide that is, one year has
  // a label that can be measured.
  var label_share = 1.0
  live label_columns = (@label_share * F64(@columns)).ceil().to_int_clamped()

  task return_to_first_page {
    restart on finder.asked, finder.thinned_by

    @wanted_page = 1
  }

  fn measure_label() {
    plot = rect(".coverage .plot") else return
    label = rect(".coverage .mark:not(.bare)") else return
    @label_share = (label.width + pixels_between_labels) / plot.width
  }

  <section class="coverage">
    <header class="section-head">
      <h2>"What the catalog doesn't tell you"</h2>
      <div class="row">
        <span class="key is-kept">"Qualifies"</span>
        if finder.thinned_by.is_on { <span class="key is-thinned">"Thinned out"</span> }
        <span class="key is-covered">"Covered in part"</span>
        <span class="key is-gappy">"Gap over {wording.limit(finder.asked.bands)}"</span>
        <span class="key is-falls_short">"Missed by the good readings"</span>
      </div>
    </header>
    <DepthPlot
      label="Depth coverage of each listed cast"
      range={finder.asked.range}
      low={0.0}
      high={F64(@columns)}
      marks={year_marks(@shown, @label_columns)}
      splits={finder.splits_in_range}
      on.mount={ResizeObserver(_ => measure_label()).observe(element)}
      highlighted={@highlighted}
      on.point={@pointed = if value is some(spot) { @shown.get(column_at(spot)) } else { none }}
      on.choose={if @shown.has(value) { cast_sheet.open(value) }}
    >
      for column, index in @shown key index {
        <Column index={index} x={F64(column)} is_pointed={@highlighted == index}/>
      }
    </DepthPlot>
    <p class="caption">
      if @highlighted is some(index) {
        cast = finder.casts[index]
        <b>"{cast.name}, {wording.date(cast.date)}. "</b>
        {explain(cast, finder.asked)}
      } else {
        "Each stripe is one listed cast, in order of date. Click one to see its readings."
      }
    </p>
    <div class="pager">
      if @page_count > 1 {
        <Pagination
          label="Pages of stripes"
          page={@page}
          page_count={@page_count}
          on.change={@wanted_page = value}
        />
      }
    </div>
  </section>
}

view Column(index: Size, x: F64, is_pointed: Bool) {
  live holes = holes_in(finder.casts[index], finder.asked)

  <g class="stripe is-{finder.cast_outcomes[index].name}" class.pointed={is_pointed}>
    <rect
      class.is-covered={not @holes.is_empty()}
      x={x}
      width="0.8"
      y={finder.asked.range.top}
      height={finder.asked.range.size()}
    />
    for i, hole in @holes key i { <HoleBand hole={hole} x={x} width={0.8}/> }
  </g>
}

fn column_at(spot: Spot) -> Int { spot.x.floor().to_int_clamped() }

// A year that has no room for its label has a bare mark.
fn year_marks(shown: [Size], label_columns: Int) -> List<(F64, Text)> {
  marks = marks_of(shown.map(index => Int(finder.casts[index].date.year)))
  labeled = labeled_among(marks, label_columns)
  marks.map(mark => (F64(mark.column), if labeled.has(mark) { "{mark.year}" } else { "" }))
}
