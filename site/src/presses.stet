// Leaving a field enters it, and an entry can move anything on the page. A browser leaves the field
// as a press begins, so the press would end on something else. Here the entry is held until she
// lets go, and is made and drawn just before the control that she pressed hears of that.
import browser
import page { exists }

// An entry waits while the press is `down`, and is made as soon as it's anything else.
//
//     a click             up → down → lifted → up
//     a slider or select  up → down → acting → up
//     any other press     up → down → up
//
// A tap is a click, and then goes down and up again for the mouse's events that follow it.
type Press = up | down(control: HTMLElement?) | acting | lifted(control: HTMLElement)

var state = Press.up
var is_entry_waiting = false

pub fn listen() {
  window.on_pointerdown(event => go_down(event), capture: true)
  window.on_pointerup(event => lift(event), capture: true)
  window.on_pointercancel(_ => abandon(), capture: true)

  // A tap leaves the field by a mouse's events, which follow the finger's own.
  window.on_mousedown(event => mouse_down(event), capture: true)
  window.on_mouseup(event => mouse_up(event), capture: true)

  // A menu takes the pointer away unannounced. Whatever else does, her keys still make the entry.
  window.on_contextmenu(_ => abandon(), capture: true)
  window.on_keyup(event => if event.key is "Enter" | "Tab" { abandon() }, capture: true)
}

fn go_down(event: MouseEvent) {
  @state = :down(if event.button == 0 { control_of(event) } else { none })
}

// If she has slid off the control, no click is due.
fn lift(event: MouseEvent) {
  @state = match @state {
    :down(some(control)) if control_of(event) == control => :lifted(control)
    else => :up
  }
}

fn abandon() { @state = :up }

// A select opens its menu as the button goes down.
action mouse_down(event: MouseEvent) {
  overlap if running

  go_down(event)
  if @state is :down(some(control)) and control.matches("select") { await enter_now() }
}

// If the entry has reordered the table, the browser takes a row that moved for one that went. It
// then sends this elsewhere, and no click.
action mouse_up(event: MouseEvent) {
  overlap if running

  :down(some(control)) | :lifted(control) = replace(edit @state, :up) else return
  if control.is_connected and control_of(event) != control { await control.click() }
}

fn control_of(event: MouseEvent) -> HTMLElement? {
  (try event.target_element?.closest("button, input, select")).as<HTMLElement>()
}

// A field awaits this before it makes its entry.
pub fn wait_for_release() {
  // Where there's an `on.pointerdown`, Stet leaves the field before any listener hears of the
  // press. A disabled control is left out, since nothing would be heard of the end of a tap there.
  is_pressed = exists(":active") and not exists(":disabled:active")
  if is_pressed and @state is not :down(_) { @state = :down(none) }
  @is_entry_waiting = true
  await until @state is not :down(_)
  @is_entry_waiting = false
}

// A slider acts before she lets go, so it awaits this first.
pub fn enter_now() {
  leave_field()

  // The field only hears that it was left once this handler waits.
  await next_draw()
  if @state is :down(_) { @state = :acting }
  await until not @is_entry_waiting
}

// A finger's drag doesn't move the focus by itself.
pub fn leave_field() {
  if document.query_selector("input:read-write:focus") is some(field) { field.blur() }
}

// Names what's moving a slider's thumb, so that Back can tell a drag from the keys that follow it.
// All drags can share a name, since the router starts a new step at each press.
pub fn gesture_on(thumb: Str) -> Text {
  if @state is :down(_) | :acting { "drag" } else { "keys on {thumb}" }
}
