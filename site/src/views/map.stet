// The map, on which she draws a region.
import icons { Icon }
import extra/gestures { Motion, Pointers }
import ../finder
import ../land { Point }
import ../presses
import ../region { Region }
import ../sketch { Sketch }
import ../viewport { Viewport, height, width }
import ../wording
import ./cast_sheet
import ./map_layers { MapLayers }
import ./region_fields { RegionFields }

// How near the pointer has to be to something to take it, in pixels.
const reach_pixels = 9.0

type Tool = draw | pan

// This is as the map was drawn then, since a typed edge may move it before the click comes.
data Press { place: Point, reach: F64 }

// A gesture ends as `tapped`, `drawn` or `idle`.
type Gesture =
  | idle
  // One pointer is down, and hasn't moved yet.
  | pressed(Press)
  // It has moved without drawing. After a second finger or Escape, it has no press to draw from.
  | dragging(from: Press?)
  | drawing(Sketch)
  // These wait for what follows the lift, which is a click or the search's new region.
  | tapped(Press)
  | drawn(Region)

var tool = Tool.draw
var sight = Viewport.around(finder.asked.region)
var pointers = Pointers.new()
var gesture = Gesture.idle

live current = finder.asked.region
live draft: Region? = if @gesture is :drawing(sketch) { sketch.region() } else { none }

// A region that comes from anywhere but the map may be out of sight. But if it's entered as a drag
// ends, she has her eye on the map as it is.
task follow_region {
  restart on @current

  match @gesture {
    :dragging(_) | :drawing(_) => return
    :drawn(region) => {
      @gesture = :idle
      if region == @current { return }
    }
    else => {}
  }

  @sight = Viewport.around(@current)
}

fn point_under(event: PointerEvent) -> Point {
  @sight.point_at(event.x * width / event.width, event.y * height / event.height)
}

fn reach_degrees(event: PointerEvent) -> F64 { reach_pixels * width / event.width / @sight.scale }

fn press(event: PointerEvent) {
  if event.button != 0 { return }
  @pointers.press(event)

  // A second finger turns a drawing into a pinch.
  @gesture = if @pointers.count() == 1 {
    :pressed(Press { place: point_under(event), reach: reach_degrees(event) })
  } else {
    :idle
  }
}

fn move(event: PointerEvent) {
  motion = @pointers.move(event) else return
  presses.leave_field()
  match @gesture {
    :pressed(from) => @gesture = :dragging(from)
    :dragging(_) | :drawing(_) => {}
    else => @gesture = :dragging(none)
  }

  if @tool == :pan or motion.pointer_count > 1 { return follow(motion, event.width) }
  sketch = match @gesture {
    :dragging(some(from)) => Sketch(from.place, @current, from.reach)
    :drawing(begun) => begun
    else => return
  }

  @gesture = :drawing(Sketch { ..sketch, pointer: point_under(event) })
}

fn lift(event: PointerEvent) {
  is_tap = @pointers.lift(event)
  @gesture = match @gesture {
    :pressed(from) if is_tap => :tapped(from)
    // An edge that she had typed has only now been entered.
    :drawing(sketch) => :drawn(Sketch { ..sketch, base: @current }.region())
    else => :idle
  }

  if @gesture is :drawn(region) { finder.set_region(region) }
}

fn cancel(event: PointerEvent) {
  @pointers.cancel(event)
  @gesture = :idle
}

// This waits for the click. If a finger's lift opened the dialog, its click would close it again.
fn open_tapped_cast() {
  :tapped(Press { place, reach }) = @gesture else return
  index = finder.listed.min_by(it => distance(it, place)) else return
  if distance(index, place) <= reach { cast_sheet.open(index) }
}

fn distance(index: Size, from: Point) -> F64 {
  place = finder.casts[index].position
  from.distance_to(Point { east: place.degrees_east(), north: place.degrees_north() })
}

fn follow(motion: Motion, pixels_across: F64) { @sight = @sight.followed(motion, pixels_across) }

// A plain turn of the wheel is left to scroll the page.
fn turn_wheel(event: PointerEvent) {
  if not (event.ctrl or event.meta) { return }
  event.prevent_default()
  follow(gestures.wheel(event), event.width)
}

fn press_key(event: KeyEvent) {
  if event.key == "Escape" { @gesture = :idle }
  motion = gestures.key(event, width, height) else return
  event.prevent_default()
  follow(motion, width)
}

pub view RegionMap() {
  <div class="map">
    <Toolbar/>
    <div role="presentation" on.click={open_tapped_cast()}>
      <svg
        id="map"
        class="tool-{@tool.name}"
        viewBox="0 0 {width} {height}"
        role="img"
        aria-label="Map of the casts. The arrow keys pan it, and + and - zoom."
        tabindex="0"
        on.pointerdown={press(event)}
        on.pointermove={move(event)}
        on.pointerup={lift(event)}
        on.pointercancel={cancel(event)}
        on.wheel={turn_wheel(event)}
        on.keydown={press_key(event)}
      >
        <MapLayers sight={@sight} box={@draft else @current}/>
      </svg>
    </div>
    <RegionFields/>
  </div>
}

view Toolbar() {
  <div class="toolbar">
    <div class="segmented" role="group" aria-label="What a drag does">
      <button class="small" aria-pressed={@tool == :draw} on.click={@tool = :draw}>
        <Icon name={icons.square_dashed}/>"Draw"
      </button>
      <button class="small" aria-pressed={@tool == :pan} on.click={@tool = :pan}>
        <Icon name={icons.hand}/>"Pan"
      </button>
    </div>
    <p class="hint"><Hint/></p>
    <ZoomButton label="Zoom in" to={@sight.zoomed(1.5)}><Icon name={icons.plus}/></ZoomButton>
    <ZoomButton label="Zoom out" to={@sight.zoomed(1.0 / 1.5)}>
      <Icon name={icons.minus}/>
    </ZoomButton>
    <ZoomButton label="Show the region" to={Viewport.around(@current)}>
      <Icon name={icons.scan}/>
    </ZoomButton>
    <ZoomButton label="Show the world" to={@sight.zoomed(0.0)}>
      <Icon name={icons.globe}/>
    </ZoomButton>
  </div>
}

view ZoomButton(label: Str, to: Viewport, children: view()) {
  <button class="ghost icon small" aria-label={label} data-tip={label} on.click={@sight = to}>
    children()
  </button>
}

view Hint() {
  if @draft is some(draft) {
    {wording.bounds(draft)}
  } else if @tool == :draw {
    "Drag out a region, or click one of its larger dots."
  } else {
    "Drag to turn the world."
  }
}
