// The years that a search asks for.

pub const earliest_year = 1900
pub const latest_year = 2100

pub type Year = Int where earliest_year <= it <= latest_year

// Both ends are included, and one that's none sets no limit.
pub type Period { pub readonly first: Year?, pub readonly last: Year? }
  claim if @first is some(first) and @last is some(last) { first <= last }

pub const all_years = Period { first: none, last: none }

// Returns none if the first year is after the last.
pub fn Period.between(first: Year?, last: Year?) -> Period? {
  claim (result is none) == (first is some(from) and last is some(to) and from > to)
  claim if result is some(period) { period.first == first and period.last == last }

  if first is some(from) and last is some(to) and from > to { return none }
  Period { first, last }
}

pub fn Period.has(self, year: Int) -> Bool {
  spec is_too_early = @first is some(first) and year < first
  spec is_too_late = @last is some(last) and year > last
  claim result == not (is_too_early or is_too_late)

  (@first else year) <= year <= (@last else year)
}
