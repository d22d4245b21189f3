// The casts that she has picked out to compare.
import widgets/toasts
import ./finder

const color_count = 6

// A cast keeps its slot, and so its color, while others come and go.
var slots: List<Size?> = List.filled(color_count, none)

pub data Pick { key index: Size, color: Int }

// A pick that the search no longer keeps is hidden. It comes back with the search, unless its slot
// was needed meanwhile.
pub live picks = List.filled_by(color_count, color => color).filter_map(color => {
  index = try @slots[color]
  if finder.cast_outcomes[index] == :kept { some(Pick { index, color }) } else { none }
})

pub fn is_picked(index: Size) -> Bool { @picks.any(pick => pick.index == index) }

pub fn toggle(index: Size) {
  if @slots.find(some(index)) is some(color) {
    @slots[color] = none
  } else if free_slot() is some(color) {
    @slots[color] = index
  } else {
    toasts.show("You can compare {color_count} casts at once. Remove one first.")
  }
}

fn free_slot() -> Int? {
  if @slots.find(none) is some(empty) { return empty }
  @slots.find_where(slot => slot is some(index) and not is_picked(index))
}
