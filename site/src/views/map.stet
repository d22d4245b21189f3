// The map, on which she draws a region.
import icons { Icon }
import extra/gestures { Motion, Pointers }
import ../finder
import ../land { Point }
import ../region { Region }
import ../sketch { Sketch }
import ../viewport { Viewport, height, width }
import ../wording
import ./cast_sheet
import ./map_layers { MapLayers }
import ./region_fields { RegionFields }

// How near the pointer has to be to something to take it, in pixels.
const reach_pixels = 9.0

type Tool = draw | pan

var tool = Tool.draw
var sight = Viewport.around(finder.asked.region)
var pointers = Pointers.new()
var pressed_at: Point? = none
var tapped_at: Point? = none
var draft: Sketch? = none
var last_drawn: Region? = none

live current = finder.asked.region

// A region that comes from anywhere but the map may be out of sight.
task follow_region {
  restart on @current

  if @last_drawn.take() != @current { @sight = Viewport.around(@current) }
}

fn point_under(event: PointerEvent) -> Point {
  @sight.point_at(event.x * width / event.width, event.y * height / event.height)
}

fn reach_degrees(event: PointerEvent) -> F64 { reach_pixels * width / event.width / @sight.scale }

fn press(event: PointerEvent) {
  if event.button != 0 { return }
  @pointers.press(event)
  abandon_draft()

  // A second finger turns a drawing into a pinch.
  if @pointers.count() == 1 { @pressed_at = point_under(event) }
}

fn move(event: PointerEvent) {
  motion = @pointers.move(event) else return
  if @tool == :pan or motion.pointer_count > 1 { return follow(motion, event.width) }
  start = @draft else Sketch(@pressed_at else return, @current, reach_degrees(event))
  @draft = Sketch { ..start, pointer: point_under(event) }
}

fn lift(event: PointerEvent) {
  @tapped_at = if @pointers.lift(event) { @pressed_at } else { none }
  if @draft is some(draft) {
    @last_drawn = draft.region()
    finder.set_region(draft.region())
  }

  abandon_draft()
}

// This waits for the click. If a finger's lift opened the dialog, its click would close it again.
fn open_tapped_cast(event: PointerEvent) {
  pointer = @tapped_at else return
  index = finder.listed.min_by(it => distance(it, pointer)) else return
  if distance(index, pointer) <= reach_degrees(event) { cast_sheet.open(index) }
}

fn distance(index: Size, from: Point) -> F64 {
  place = finder.casts[index].position
  from.distance_to(Point { east: place.degrees_east(), north: place.degrees_north() })
}

fn abandon_draft() {
  @pressed_at = none
  @draft = none
}

fn follow(motion: Motion, pixels_across: F64) { @sight = @sight.followed(motion, pixels_across) }

// A plain turn of the wheel is left to scroll the page.
fn turn_wheel(event: PointerEvent) {
  if not (event.ctrl or event.meta) { return }
  event.prevent_default()
  follow(gestures.wheel(event), event.width)
}

fn press_key(event: KeyEvent) {
  if event.key == "Escape" { abandon_draft() }
  motion = gestures.key(event, width, height) else return
  event.prevent_default()
  follow(motion, width)
}

pub view RegionMap() {
  <div class="map">
    <Toolbar/>
    <div role="presentation" on.click={open_tapped_cast(event)}>
      <svg
        id="map"
        class="tool-{@tool.name}"
        viewBox="0 0 {width} {height}"
        role="img"
        aria-label="Map of the casts. The arrow keys pan it, and + and - zoom."
        tabindex="0"
        on.pointerdown={press(event)}
        on.pointermove={move(event)}
        on.pointerup={lift(event)}
        on.pointercancel={
          @pointers.cancel(event)
          abandon_draft()
        }
        on.wheel={turn_wheel(event)}
        on.keydown={press_key(event)}
      >
        <MapLayers sight={@sight} box={@draft?.region() else @current}/>
      </svg>
    </div>
    <RegionFields/>
  </div>
}

view Toolbar() {
  <div class="toolbar">
    <div class="segmented" role="group" aria-label="What a drag does">
      <button class="small" aria-pressed={@tool == :draw} on.click={@tool = :draw}>
        <Icon name={icons.square_dashed}/>"Draw"
      </button>
      <button class="small" aria-pressed={@tool == :pan} on.click={@tool = :pan}>
        <Icon name={icons.hand}/>"Pan"
      </button>
    </div>
    <p class="hint"><Hint/></p>
    <ZoomButton label="Zoom in" to={@sight.zoomed(1.5)}><Icon name={icons.plus}/></ZoomButton>
    <ZoomButton label="Zoom out" to={@sight.zoomed(1.0 / 1.5)}>
      <Icon name={icons.minus}/>
    </ZoomButton>
    <ZoomButton label="Show the region" to={Viewport.around(@current)}>
      <Icon name={icons.scan}/>
    </ZoomButton>
    <ZoomButton label="Show the world" to={@sight.zoomed(0.0)}>
      <Icon name={icons.globe}/>
    </ZoomButton>
  </div>
}

view ZoomButton(label: Str, to: Viewport, children: view()) {
  <button class="ghost icon small" aria-label={label} data-tip={label} on.click={@sight = to}>
    children()
  </button>
}

view Hint() {
  if @draft is some(draft) {
    {wording.bounds(draft.region())}
  } else if @tool == :draw {
    "Drag out a region, or click one of its larger dots."
  } else {
    "Drag to turn the world."
  }
}
