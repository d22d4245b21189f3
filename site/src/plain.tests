// A slow and obvious finder, which shares no rule with the real one. Tests take their answers from
// it.
import ./cast { Cast, Variable }
import ./profile { Reading }

// The defaults are those of the search that the page opens on.
pub data Wish {
  west: Int = 155,
  east: Int = -155,
  south: Int = 28,
  north: Int = 53,
  months: List<Int> = [12, 1, 2],
  first_year: Int? = none,
  last_year: Int? = none,
  variables: List<Variable> = [:oxygen, :temperature],
  top: Int = 100,
  bottom: Int = 900,
  max_gap: Int = 100,
  // Each split, from the top down, has the limit below it. `max_gap` is the limit above the first.
  splits: List<(Int, Int)> = [],
}

pub const two_bands = Wish { max_gap: 50, splits: [(300, 150)] }

pub const southern_summer = Wish {
  west: -180,
  east: 180,
  south: -72,
  north: -50,
  months: [11, 12, 1, 2],
  variables: [:oxygen, :temperature, :salinity],
  top: 0,
  bottom: 1000,
  max_gap: 120,
}

pub const monsoon = Wish {
  west: 50,
  east: 77,
  south: 4,
  north: 26,
  months: [6, 7, 8, 9],
  variables: [:oxygen, :nitrate],
  top: 0,
  bottom: 500,
  max_gap: 120,
}

pub fn good_readings(cast: Cast, variable: Variable) -> List<Reading> {
  profile = cast.profiles.get(variable) else return []
  (profile.flagged + profile.good).filter(it => it.flag == :good).sorted_by(it => it.depth)
}

// Climbs down the good readings as down a ladder, with no step longer than `reach`, and at least
// one rung in the range.
pub fn Wish.can_climb(self, cast: Cast, reach: Int) -> Bool {
  @variables.all(variable => {
    depths = good_readings(cast, variable).map(it => Int(it.depth))
    var at = depths.filter(depth => depth <= @top).max() else return false
    while at < @bottom {
      at = depths.filter(depth => at < depth <= at + reach).max() else return false
    }

    depths.any(depth => @top <= depth <= @bottom)
  })
}

fn Wish.is_inside(self, cast: Cast) -> Bool {
  east = if @east > @west { @east } else { @east + 360 }
  spellings = [cast.position.longitude, cast.position.longitude + 36_000]
  spellings.any(it => @west * 100 <= it <= east * 100)
    and @south * 100 <= cast.position.latitude <= @north * 100
}

// Walks back to where the cast's run of months begins. All twelve have no beginning.
pub fn Wish.year_of(self, cast: Cast) -> Int {
  if Set.of(@months).size == 12 { return cast.date.year }
  var months_since_year_0 = 12 * cast.date.year + cast.date.month - 1
  while @months.has((months_since_year_0 - 1) % 12 + 1) { months_since_year_0 -= 1 }
  months_since_year_0 / 12
}

fn Wish.is_on_time(self, cast: Cast) -> Bool {
  if @first_year is some(first) and @year_of(cast) < first { return false }
  if @last_year is some(last) and @year_of(cast) > last { return false }
  @months.has(cast.date.month)
}

pub fn Wish.listed(self, casts: [Cast]) -> List<Cast> {
  casts.filter(
    cast => @is_inside(cast)
      and @is_on_time(cast)
      and cast.lowered_to >= @bottom
      and @variables.all(it => cast.profiles.has(it))
  )
}

pub data Stretch { variable: Variable, top: Int, bottom: Int, limit: Int }

pub fn Stretch.width(self) -> Int { @bottom - @top }

// Every gap that has some water in the range, with the smallest limit of any meter of that water.
pub fn Wish.gaps(self, cast: Cast) -> List<Stretch> {
  var gaps = List<Stretch>()
  for variable in @variables {
    depths = good_readings(cast, variable).map(it => Int(it.depth))
    for i in 1..depths.size {
      var least: Int? = none
      for meter in max(depths[i - 1], @top)..min(depths[i], @bottom) {
        limit = @splits.last_where(it => it.0 <= meter)?.1 else @max_gap
        least = min(limit, least else limit)
      }

      gaps.push(Stretch {
        variable,
        top: depths[i - 1],
        bottom: depths[i],
        limit: least else continue,
      })
    }
  }

  gaps
}

pub fn Wish.holds_up(self, cast: Cast) -> Bool {
  if @splits.is_empty() { return @can_climb(cast, @max_gap) }
  @can_climb(cast, 11_000) and @gaps(cast).all(gap => gap.width() <= gap.limit)
}

pub fn Wish.qualifying(self, casts: [Cast]) -> List<Cast> {
  @listed(casts).filter(cast => @holds_up(cast))
}

// The five figures of the page's funnel.
pub fn Wish.funnel(self, casts: [Cast]) -> List<Text> {
  counts = [
    casts.count(cast => @is_inside(cast)),
    casts.count(cast => @is_inside(cast) and @is_on_time(cast)),
    @listed(casts).size,
    @listed(casts).count(cast => @can_climb(cast, 11_000)),
    @qualifying(casts).size,
  ]
  counts.map(count => count.with_commas())
}

pub fn Wish.widest_gap(self, cast: Cast) -> Int {
  var reach = 1
  while not @can_climb(cast, reach) { reach += 1 }
  reach
}

// Two shares that differ do so by more than a billionth, since no limit is over 11,000.
pub fn Stretch.billionths(self) -> Int { @width() * 1_000_000_000 / @limit }

pub fn Wish.worst_gap(self, cast: Cast) -> Stretch {
  @gaps(cast).max_by(gap => (gap.billionths(), gap.width())) else panic("it spans the range")
}

pub fn Wish.count_good(self, cast: Cast) -> Int {
  @variables.sum(variable => good_readings(cast, variable).count(it => @top <= it.depth <= @bottom))
}

// Casts that tie stay in the order that they came in.
pub fn Wish.best_first(self, casts: [Cast]) -> List<Cast> {
  ranked = casts.map(cast => (@worst_gap(cast).billionths(), -@count_good(cast), cast))
  ranked.sorted_by(it => (it.0, it.1)).map(it => it.2)
}

pub fn Wish.thinned(self, casts: [Cast], degrees: Int, year_start: Int) -> List<Cast> {
  @thinned_by(casts, degrees, cast => (12 * cast.date.year + cast.date.month - year_start) / 12)
}

// Goes through the casts from best to worst, and keeps the first of each area and year.
pub fn Wish.thinned_by(self, casts: [Cast], degrees: Int, year: fn(Cast) -> Int) -> List<Cast> {
  var taken = List<(Int, Int, Int)>(), names = List<Text>()
  for cast in @best_first(@qualifying(casts)) {
    slot = (
      (cast.position.latitude + 9000) / (100 * degrees),
      (cast.position.longitude + 18_000) / (100 * degrees),
      year(cast),
    )
    if not taken.has(slot) { names.push(cast.name) }
    taken.push(slot)
  }

  casts.filter(cast => names.has(cast.name))
}

// The path that the map should draw for these casts.
pub fn dots(casts: [Cast]) -> Text {
  casts
    .map(it => "M{F64(it.position.longitude) / 100.0} {F64(it.position.latitude) / 100.0}h0")
    .join("")
}

pub fn value_at(cast: Cast, variable: Variable, depth: Int) -> F64 {
  readings = good_readings(cast, variable)
  upper = readings.last_where(it => it.depth <= depth) else panic("it covers this depth")
  lower = readings.first_where(it => it.depth > depth) else panic("it covers this depth")
  (upper.value * F64(lower.depth - depth) + lower.value * F64(depth - upper.depth))
    / F64(lower.depth - upper.depth)
}

// The lines that the download should have for these casts.
pub fn Wish.file_lines(self, casts: [Cast]) -> List<Text> {
  var lines: List<Text> = ["cast,date,latitude,longitude,variable,depth_m,value,unit"]
  for cast in casts {
    date = "{cast.date.year}-{cast.date.month.zero_pad(2)}-{cast.date.day.zero_pad(2)}"
    place = "{from_hundredths(cast.position.latitude)},{from_hundredths(cast.position.longitude)}"
    for variable in @variables {
      readings = good_readings(cast, variable)
      for reading in readings {
        if readings.any(it => reading.depth < it.depth <= @top) { continue }
        if readings.any(it => @bottom <= it.depth < reading.depth) { continue }
        lines.push("{cast.name},{date},{place},{measurement(variable, reading)}")
      }
    }
  }

  lines
}

fn from_hundredths(count: Int) -> Text {
  "{if count < 0 { "-" } else { "" }}{count.abs() / 100}.{(count.abs() % 100).zero_pad(2)}"
}

// The units and decimals are spelled out, so that a slip in Variable's table isn't shared.
fn measurement(variable: Variable, reading: Reading) -> Text {
  match variable {
    :oxygen => "oxygen,{reading.depth},{reading.value.to_fixed(1)},umol/kg"
    :temperature => "temperature,{reading.depth},{reading.value.to_fixed(2)},degC"
    :salinity => "salinity,{reading.depth},{reading.value.to_fixed(3)},PSU"
    :nitrate => "nitrate,{reading.depth},{reading.value.to_fixed(1)},umol/kg"
  }
}
