// A field for a whole number, which says what it takes when it refuses something.
import widgets/toasts

pub table Unit  | word: Str | symbol: Str {
  meters        | "meters"  | "m"
  degrees_east  | "degrees" | "°E"
  degrees_north | "degrees" | "°N"
}

// It's given text and reads that itself. Outside a form, a field that's given a number says only
// "This isn't valid.", and inside one it stops following the search once she has typed in it.
pub view NumberField(
  caption: Str,
  label: Str,
  number: Int,
  least: Int,
  most: Int,
  unit: Unit,
  on.enter: Int,
) {
  fn submit(typed: Str) {
    if read_number(typed) is some(entered) and least <= entered <= most {
      on.enter(entered)
    } else {
      toasts.show("{label}: Enter whole {unit.word} from {least} to {most}.", kind: :error)
    }
  }

  <label class="input">
    {caption}
    // A phone's numeric keypad may have no minus sign.
    <input
      inputmode={if least < 0 { "text" } else { "numeric" }}
      aria-label={label}
      value="{number}"
      on.change={submit(value)}
    />
    {unit.symbol}
  </label>
}

// A comma has to mark thousands, as it does on the page, so that "28,5" isn't taken for 285.
fn read_number(typed: Str) -> Int? {
  text = typed.trim().replace("−", "-")
  number = try text.replace(",", "").to_int()
  if text.has(',') and text != number.with_commas() { none } else { number }
}
