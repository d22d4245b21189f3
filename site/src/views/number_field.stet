// A field for a whole number, which says what it takes when it refuses something.
import widgets/toasts
import ../presses
import ../wording

pub type Unit = meters | years | degrees_east | degrees_north

// It's given text and reads that itself. Outside a form, a field that's given a number says only
// "This isn't valid.", and inside one it stops following the search once she has typed in it.
//
// Emptying it is refused like any other bad entry, unless it `is_optional`. It then calls
// `on.clear`.
pub view NumberField(
  caption: Str,
  label: Str,
  number: Int?,
  least: Int,
  most: Int,
  unit: Unit,
  why: Str = "",
  is_optional: Bool = false,
  on.enter: Int,
  on.clear,
) {
  fn submit(typed: Str) {
    if is_optional and typed.is_blank() { return on.clear() }
    if read_or_refuse(label, typed, unit, least, most, why: why) is some(entered) {
      on.enter(entered)
    }
  }

  <label class="input">
    {caption}
    // A phone's numeric keypad may have no minus sign.
    <Entry
      inputmode={if least < 0 { "text" } else { "numeric" }}
      aria-label={label}
      text={number.map(it => unit.write(it)) else ""}
      on.enter={submit(value)}
    />
    if unit == :meters { "m" }
  </label>
}

// What's typed is entered by Enter or by leaving. If a press leaves it, it waits for that to end.
view Entry(text: Str, on.enter: Text, ...input) {
  var waiting: Text? = none

  fn submit(typed: Text) {
    @waiting = typed
    await presses.wait_for_release()
    @waiting = none
    await on.enter(typed)
  }

  <input value={@waiting else text} on.change={await submit(value)} .../>
}

// `why` is a sentence about the limits, for a field whose limits aren't obvious.
pub fn read_or_refuse(
  label: Str,
  typed: Str,
  unit: Unit,
  least: Int,
  most: Int,
  why: Str = "",
) -> Int? {
  if unit.read(typed) is some(entered) and least <= entered <= most { return entered }
  toasts.show("{label}: Enter whole {unit.limits(least, most)}. {why}".trim(), kind: :error)
  none
}

fn Unit.write(self, number: Int) -> Text {
  match self {
    :meters | :years => "{number}"
    :degrees_east => wording.longitude(number)
    :degrees_north => wording.latitude(number)
  }
}

fn Unit.read(self, typed: Str) -> Int? {
  match self {
    :meters | :years => read_number(typed)
    :degrees_east => read_degrees(typed, "E", "W")
    :degrees_north => read_degrees(typed, "N", "S")
  }
}

fn Unit.limits(self, least: Int, most: Int) -> Text {
  match self {
    :meters => "meters from {least} to {most}"
    :years => "years from {least} to {most}"
    :degrees_east => "degrees from {-least}°W to {most}°E, or from {least} to {most}"
    :degrees_north => "degrees from {-least}°S to {most}°N, or from {least} to {most}"
  }
}

// A letter takes the place of a sign, so a number can't have both.
fn read_degrees(typed: Str, plus_letter: Str, minus_letter: Str) -> Int? {
  text = typed.trim().upper_ascii()
  for (letter, sign) in [(plus_letter, "+"), (minus_letter, "-")] {
    if text.strip_suffix(letter) is some(unsigned) {
      return read_number("{sign}{without_degree_sign(unsigned)}")
    }
  }

  read_number(without_degree_sign(text))
}

fn without_degree_sign(text: Str) -> Str { text.trim().strip_suffix("°") else text }

// A comma has to mark thousands, as it does on the page, so that "28,5" isn't taken for 285.
fn read_number(typed: Str) -> Int? {
  text = typed.trim().replace("−", "-")
  number = try text.replace(",", "").to_int()
  if text.has(',') and text != number.with_commas() { none } else { number }
}
