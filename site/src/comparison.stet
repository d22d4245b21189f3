// The casts that she has picked out to compare.
import widgets/toasts
import ./finder
import ./link { color_count }

// A cast keeps its slot, and so its color, while others come and go.
live slots = finder.shown.slots

pub data Pick { key index: Size, color: Int }

// A pick that the search no longer keeps is hidden. It comes back with the search, unless its slot
// was needed meanwhile.
pub live picks = List.filled_by(color_count, color => color).filter_map(color => {
  index = try @slots[color]
  if finder.cast_outcomes[index] == :kept { some(Pick { index, color }) } else { none }
})

pub fn is_picked(index: Size) -> Bool { @picks.any(pick => pick.index == index) }

pub fn toggle(index: Size) {
  if @slots.find(some(index)) is some(color) {
    set_slot(color, none)
  } else if free_slot() is some(color) {
    if @slots[color] is some(hidden) {
      toasts.show(
        "To make room, {finder.casts[hidden].name} is no longer picked. Back undoes this."
      )
    }

    set_slot(color, index)
  } else {
    toasts.show("You can compare {color_count} casts at once. Remove one first.")
  }
}

fn set_slot(color: Int, index: Size?) {
  var next = copy @slots
  next[color] = index
  finder.set_slots(next)
}

fn free_slot() -> Int? {
  if @slots.find(none) is some(empty) { return empty }
  @slots.find_where(slot => slot is some(index) and not is_picked(index))
}
