// What's drawn on the map: the land, the grid, the casts and the region.
import ../comparison
import ../finder
import ../map_shapes
import ../outcomes { Outcome }
import ../region { Region }
import ../viewport { Viewport, height, width }
import ../wording

const coasts = map_shapes.coasts()

live dots = Outcome.all.map(outcome => map_shapes.dots(finder.casts, finder.cast_outcomes, outcome))

// The world is drawn once for each turn of it that's in sight, so the map has no seam.
pub view MapLayers(sight: Viewport, box: Region) {
  <Grid sight={sight}/>
  for turn in [-360, 0, 360] {
    <g
      class="turn{turn}"
      style.--dot="{1.4 * sight.scale.sqrt()}px"
      transform="translate({sight.x(F64(turn))} {sight.y(0.0)}) scale({sight.scale} {-sight.scale})"
    >
      <World/>
      <path class="region" d={map_shapes.outline(box)}/>
      <path class="corners" d={map_shapes.corners(box)}/>
    </g>
  }
  <GridLabels sight={sight}/>
}

view World() {
  <path class="land" d={coasts}/>
  if finder.thinned_by.is_on {
    <path class="areas" d={map_shapes.areas(finder.found.kept, finder.thinned_by.area_size)}/>
  }
  for outcome in Outcome.all {
    <path class="dots is-{outcome.name}" d={@dots[Int(outcome)]}/>
  }
  for pick in comparison.picks {
    dot = map_shapes.dot(finder.casts[pick.index].position)
    <path class="halo" d={dot}/>
    <path class="pin pick-{pick.color}" d={dot}/>
  }
}

view Grid(sight: Viewport) {
  for east in sight.meridians() {
    <path
      class="grid"
      class.date-line={east.floor_mod(360) == 180}
      d="M{sight.x(F64(east))} 0V{height}"
    />
  }
  for north in sight.parallels() { <path class="grid" d="M0 {sight.y(F64(north))}H{width}"/> }
}

// A label is left out if the edge would cut it off, or if it would run into the other axis.
view GridLabels(sight: Viewport) {
  for east in sight.meridians() {
    x = sight.x(F64(east))
    if 20.0 < x < width - 20.0 {
      <text x={x} y={height - 6.0} text-anchor="middle">{wording.longitude(east)}</text>
    }
  }
  for north in sight.parallels() {
    y = sight.y(F64(north))
    if 16.0 < y < height - 20.0 { <text x="6" y={y - 3.0}>{wording.latitude(north)}</text> }
  }
}
