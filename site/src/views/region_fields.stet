// The region's edges as numbers, for exact work and for the keyboard.
import ../finder
import ../region { Latitude, Longitude, Region }

pub view RegionFields() {
  live box = finder.asked.region

  <div class="edges" role="group" aria-label="Region">
    <label class="input">
      "West"
      <input
        aria-label="West edge"
        value={@box.west}
        on.change={set_meridians(value, @box.east())}
      />
      "°E"
    </label>
    <label class="input">
      "East"
      <input
        aria-label="East edge"
        value={@box.east()}
        on.change={set_meridians(@box.west, value)}
      />
      "°E"
    </label>
    <label class="input">
      "South" <input aria-label="South edge" value={@box.south} on.change={set_south(value)}/> "°N"
    </label>
    <label class="input">
      "North" <input aria-label="North edge" value={@box.north} on.change={set_north(value)}/> "°N"
    </label>
  </div>
}

fn set_meridians(west: Longitude, east: Longitude) {
  box = finder.asked.region
  finder.set_region(
    Region.between(west, east, box.south, box.north) else panic("its latitudes are in order")
  )
}

// An edge that's typed past the other takes it along, so that they can be typed in either order.
fn set_south(south: Latitude) {
  box = finder.asked.region
  north = if south < box.north { box.north } else { min(90, south + box.north - box.south) }
  finder.set_region(Region { ..box, south: min(south, north - 1), north })
}

fn set_north(north: Latitude) {
  box = finder.asked.region
  south = if box.south < north { box.south } else { max(-90, north - box.north + box.south) }
  finder.set_region(Region { ..box, south, north: max(north, south + 1) })
}
