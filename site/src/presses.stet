// Leaving a field enters it, and an entry can move anything on the page. A browser leaves the field
// as a press begins, so the press would end on something else. Here the entry is held until she
// lets go, and is made and drawn just before the control that she pressed hears of that.
import browser
import page { exists }

pub var is_down = false

// While this is true, an entry has to wait.
var is_holding = false
var is_entry_waiting = false
var pressed: HTMLElement? = none

pub fn listen() {
  window.on_pointerdown(event => begin(event), capture: true)
  window.on_pointerup(event => lift(event), capture: true)
  window.on_pointercancel(_ => end(), capture: true)

  // A tap leaves the field by a mouse's events, which follow the finger's own.
  window.on_mousedown(event => begin_click(event), capture: true)
  window.on_mouseup(event => finish_click(event), capture: true)

  // A menu takes the pointer away unannounced. Whatever else does, her keys still make the entry.
  window.on_contextmenu(_ => end(), capture: true)
  window.on_keyup(event => if event.key is "Enter" | "Tab" { end() }, capture: true)
}

fn begin(event: MouseEvent) {
  (@is_down, @is_holding) = (true, true)
  @pressed = if event.button == 0 { control_of(event) } else { none }
}

fn end() { (@is_down, @is_holding) = (false, false) }

fn control_of(event: MouseEvent) -> HTMLElement? {
  (try event.target_element?.closest("button, input, select")).as<HTMLElement>()
}

// A select opens its menu as the button goes down.
action begin_click(event: MouseEvent) {
  overlap if running

  begin(event)
  if @pressed?.matches("select") == true { await enter_now() }
}

fn lift(event: MouseEvent) {
  if control_of(event) != @pressed { @pressed = none }
  end()
}

// If the entry has reordered the table, the browser takes a row that moved for one that went. It
// then sends this elsewhere, and no click.
action finish_click(event: MouseEvent) {
  overlap if running

  end()
  control = @pressed.take() else return
  if control.is_connected and control_of(event) != control { await control.click() }
}

// A finger's drag doesn't move the focus by itself.
pub fn leave_field() {
  if document.query_selector("input:read-write:focus") is some(field) { field.blur() }
}

// A field awaits this before it makes its entry.
pub fn wait_for_release() {
  // Where there's an `on.pointerdown`, Stet leaves the field before any listener hears of the
  // press. A disabled control is left out, since nothing would be heard of the end of a tap there.
  if exists(":active") and not exists(":disabled:active") { @is_holding = true }
  @is_entry_waiting = true
  await until not @is_holding
  @is_entry_waiting = false
}

// A slider acts before she lets go, so it awaits this first.
pub fn enter_now() {
  leave_field()

  // The field only hears that it was left once this handler waits.
  await next_draw()
  @is_holding = false
  await until not @is_entry_waiting
}
