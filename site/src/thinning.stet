// Thinning keeps the best qualifying cast of each area and year.
import time
import ./cast { Cast, months_between }
import ./region { Position, per_degree }
import ./season { Month, Season, month_before }
import ./share { Share }

// These all divide 90, so no area straddles the equator, a pole or the date line.
pub type AreaSize = Int where it == 1 or it == 2 or it == 5 or it == 10

pub const area_sizes: List<AreaSize> = [1, 2, 5, 10]

// By season, a winter that runs through New Year is one year. By the calendar it's two.
pub type YearKind = season | calendar

pub data Thinning { is_on: Bool = false, area_size: AreaSize = 5, year_kind: YearKind = :season }

// The years that thinning counts run from one calendar year into the next.
pub fn Thinning.crosses_new_year(self, months: Season) -> Bool {
  @year_kind == :season and months.crosses_new_year()
}

// A square of the grid, known by its southwest corner in degrees.
pub data Area { south: Int, west: Int }

// An area has its south and west edges. The North Pole goes with the row below it.
pub fn area_of(place: Position, size: AreaSize) -> Area {
  claim result.south % size == 0 and result.west % size == 0 and result.south < 90
  claim result.west * 100 <= place.longitude < (result.west + size) * 100
  claim result.south * 100 <= min(place.latitude, 8999) < (result.south + size) * 100

  Area {
    south: min(place.latitude, 8999).floor_div(size * per_degree) * size,
    west: place.longitude.floor_div(size * per_degree) * size,
  }
}

pub data AreaYear { area: Area, year: Int }

// The cast was made in this square of the chosen grid, and in this year of the chosen kind.
pub spec fn Thinning.puts_in(self, slot: AreaYear, cast: Cast, months: Season) -> Bool {
  (area, place, date) = (slot.area, cast.position, cast.date)
  area.south % @area_size == 0
    and area.west % @area_size == 0
    and area.west * 100 <= place.longitude < (area.west + @area_size) * 100
    and area.south * 100 <= min(place.latitude, 8999) < (area.south + @area_size) * 100
    and slot.year
      == if @year_kind == :calendar { date.year } else { months.year_begun(date.year, date.month) }
}

pub fn Thinning.area_year(self, cast: Cast, months: Season) -> AreaYear {
  claim every slot: AreaYear { @puts_in(slot, cast, months) == (slot == result) }

  AreaYear {
    area: area_of(cast.position, @area_size),
    year: if @year_kind == :season { months.year_of(cast.date) } else { cast.date.year },
  }
}

// A run's year is the one in which it begins, whatever other months are chosen.
pub proof fn a_run_competes_in_the_year_in_which_it_begins(
  thinning: Thinning,
  months: Season,
  cast: Cast,
) {
  require months.has(cast.date.month) and not months.has(month_before(cast.date.month))
  claim thinning.area_year(cast, months).year == cast.date.year
}

// One harm is that a winter is counted twice. So two casts of one area compete if every month from
// the one to the other is chosen. All twelve months have to be cut somewhere, so they're left out.
pub proof fn one_run_of_months_is_one_year(
  thinning: Thinning,
  months: Season,
  earlier: Cast,
  later: Cast,
  left_out: Month,
) {
  require thinning.year_kind == :season and not months.has(left_out)
  require area_of(earlier.position, thinning.area_size)
    == area_of(later.position, thinning.area_size)
  require months_between(earlier, later) >= 0
  require every month: Month {
    if (month - earlier.date.month).floor_mod(12) <= months_between(earlier, later) {
      months.has(month)
    }
  }

  claim thinning.area_year(earlier, months) == thinning.area_year(later, months)
}

// The other is that a cast is dropped for one from another winter, or from far away.
pub proof fn only_neighbors_compete(thinning: Thinning, months: Season, one: Cast, other: Cast) {
  require thinning.area_year(one, months) == thinning.area_year(other, months)
  claim -12 < months_between(one, other) < 12
  claim (one.position.longitude - other.position.longitude).abs() < 100 * thinning.area_size
  claim (one.position.latitude - other.position.latitude).abs() <= 100 * thinning.area_size
}

// A qualifying cast, known by its index in the catalog.
pub data Match { index: Size, area_year: AreaYear, merit: Merit }

// What makes one cast better than another.
pub data Merit { worst_gap: Share, good_readings: Int, date: time.Date }

// The smaller share wins, then the greater number of good readings, and then the earlier date.
pub fn Merit.beats(self, other: Merit) -> Bool {
  if @worst_gap.is_below(other.worst_gap) { return true }
  if other.worst_gap.is_below(@worst_gap) { return false }
  if @good_readings != other.good_readings { return @good_readings > other.good_readings }
  @date < other.date
}

// If two casts tie, the one that comes first is kept.
pub fn thin(matches: [Match]) -> List<Match> {
  // No area and year is emptied, and no cast is dropped for a worse one.
  claim every given in matches {
    any kept in result {
      kept.area_year == given.area_year and not given.merit.beats(kept.merit)
    }
  }

  claim every kept in result { matches.has(kept) }
  claim every later in 0..result.size {
    every earlier in 0..later { result[earlier].area_year != result[later].area_year }
  }

  var best = Map<AreaYear, Match>()
  for at, challenger in matches {
    invariant every area_year, holder in best { holder.area_year == area_year }

    // Each cast so far is stood for by one that's at least as good.
    invariant every seen in matches[..at] {
      best.get(seen.area_year) is some(holder) and not seen.merit.beats(holder.merit)
    }

    if best.get(challenger.area_year) is some(holder) and not challenger.merit.beats(holder.merit) {
      continue
    }

    best[challenger.area_year] = challenger
  }

  best.values()
}
