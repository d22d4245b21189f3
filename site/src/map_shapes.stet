// SVG paths for the map. Their coordinates are degrees east and north, so they don't change as the
// map is panned or zoomed.
import ./cast { Cast }
import ./land
import ./outcomes { Outcome }
import ./region { Position, Region }
import ./thinning { Match }

pub fn coasts() -> Text {
  land.outlines
    .map(outline => "M{outline.map(corner => "{corner.east} {corner.north}").join("L")}Z")
    .join("")
}

// A line of no length is drawn as a dot, so one path can hold thousands of casts.
pub fn dot(place: Position) -> Text { "M{place.degrees_east()} {place.degrees_north()}h0" }

pub fn dots(casts: [Cast], outcomes: [Outcome], wanted: Outcome) -> Text {
  var path = ""
  for index, cast in casts {
    if outcomes[index] == wanted { path.add(dot(cast.position)) }
  }

  path
}

pub fn outline(box: Region) -> Text {
  "M{box.west} {box.south}h{box.width}V{box.north}H{box.west}Z"
}

pub fn corners(box: Region) -> Text {
  [box.west, box.west + box.width]
    .map(east => "M{east} {box.south}h0M{east} {box.north}h0")
    .join("")
}

// Each area that has a kept cast is drawn once, however many years it has.
pub fn areas(kept: [Match], size: Int) -> Text {
  var path = ""
  for area in Set.of(kept.map(it => it.area_year.area)) {
    path.add("M{area.west} {area.south}h{size}v{size}h{-size}Z")
  }

  path
}
