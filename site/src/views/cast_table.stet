// The listed casts, in a table for those that are kept and another for the rest.
import fields
import time
import extra/data_table { Column, column }
import widgets/tabs
import ../comparison
import ../finder
import ../holes { explain }
import ../wording
import ./cast_sheet

type Pile = kept | left_out

// `worst_gap` is that gap's share of its limit, which is what the column sorts by.
data Row { index: Size, name: Text, date: time.Date, worst_gap: F64?, good_readings: Int }
pub Row is fields.Fields

const fresh_query = data_table.Query { page_size: 10 }

// These aren't the views' own, since those go while a search lists nothing.
var pile = Pile.kept
var query = fresh_query

live left_out = finder.listed.filter(index => finder.cast_outcomes[index] != :kept)

task return_to_first_page {
  restart on finder.asked, finder.thinned_by

  @query.page = 1
}

// Each pile has its own columns, so its table starts afresh.
fn choose_pile(chosen: Pile) {
  if chosen != @pile { (@pile, @query) = (chosen, fresh_query) }
}

pub view CastTables() {
  <section class="casts">
    <header class="section-head"><h2>"Cast by cast"</h2></header>
    <tabs.Tabs
      id="piles"
      aria-label="Casts"
      items={Pile.all}
      selected={@pile}
      on.select={choose_pile(value)}
    >
      view label(tab) {
        match tab {
          :kept => "Kept ({finder.kept.size.with_commas()})"
          :left_out => "Left out ({@left_out.size.with_commas()})"
        }
      }
    </tabs.Tabs>
    <tabs.Panel id="piles"><CastTable key={@pile}/></tabs.Panel>
  </section>
}

view CastTable() {
  live rows = (if @pile == :kept { finder.kept } else { @left_out }).map(index => row_for(index))
  live columns = columns_for(@pile)
  live table = data_table.table(
    @rows,
    row => row.name,
    @columns,
    @query,
    default_sort: "date",
    on.query: @query = value,
  )

  <data_table.Table table={@table} label="Casts" empty="There are none.">
    view cell(row, field) { <Cell row={row} field={field}/> }
  </data_table.Table>
  <data_table.Footer table={@table} class="paging"/>
}

fn row_for(index: Size) -> Row {
  cast = finder.casts[index]
  Row {
    index,
    name: cast.name,
    date: cast.date,
    worst_gap: finder.asked.worst_gap(cast).map(gap => gap.fraction()),
    good_readings: finder.asked.count_good(cast),
  }
}

fn columns_for(pile: Pile) -> List<Column> {
  var columns: List<Column> = [
    column("name", "Cast"),
    column("date", "Date", cell_class: "card-top"),
    column("position", "Position", has_data: false),
  ]
  if pile == :left_out {
    return columns + [column("why", "Why", cell_class: "wrap", has_data: false)]
  }

  if finder.thinned_by.is_on {
    columns.push(column("best_of", "Best of (SW corner, year)", has_data: false))
  }

  columns + [
    column("worst_gap", if finder.asked.bands.is_split() { "Worst gap" } else { "Widest gap" }),
    column("good_readings", "Good readings"),
    column("compare", "Compare", has_data: false),
  ]
}

view Cell(row: Row, field: Str) {
  cast = finder.casts[row.index]
  outcome = finder.cast_outcomes[row.index]

  match field {
    "name" => <button class="link" on.click={cast_sheet.open(row.index)}>{row.name}</button>
    "date" => "{wording.date(row.date)}"
    "position" => "{wording.position(cast.position)}"
    "best_of" => "{area_and_year(row.index)}"
    "worst_gap" => if finder.asked.worst_gap(cast) is some(gap) {
      "{wording.gap(gap, finder.asked.bands)}"
    }
    "good_readings" => "{row.good_readings}"
    "why" => <span class="key why is-{outcome.name}">
      if outcome == :thinned { "Thinned out. " } {explain(cast, finder.asked)}
    </span>
    else => <input
      type="checkbox"
      aria-label="Compare {row.name}"
      checked={comparison.is_picked(row.index)}
      on.change={comparison.toggle(row.index)}
    />
  }
}

fn area_and_year(index: Size) -> Text {
  slot = finder.thinned_by.area_year(finder.casts[index], finder.asked.season)
  year = wording.year(slot.year, finder.thinned_by.crosses_new_year(finder.asked.season))
  "{wording.latitude(slot.area.south)} {wording.longitude(slot.area.west)}, {year}"
}
