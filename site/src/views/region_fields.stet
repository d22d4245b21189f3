// The region's edges as numbers, for exact work and for the keyboard.
import ../finder
import ../region { Latitude, Longitude, Region }
import ./number_field { NumberField }

pub view RegionFields() {
  live box = finder.asked.region

  <div class="edges" role="group" aria-label="Region">
    <NumberField
      caption="West"
      label="West edge"
      number={@box.west}
      least={-180}
      most={180}
      unit={:degrees_east}
      on.enter={set_meridians(value, @box.east())}
    />
    <NumberField
      caption="East"
      label="East edge"
      number={@box.east()}
      least={-180}
      most={180}
      unit={:degrees_east}
      on.enter={set_meridians(@box.west, value)}
    />
    <NumberField
      caption="South"
      label="South edge"
      number={@box.south}
      least={-90}
      most={90}
      unit={:degrees_north}
      on.enter={set_south(value)}
    />
    <NumberField
      caption="North"
      label="North edge"
      number={@box.north}
      least={-90}
      most={90}
      unit={:degrees_north}
      on.enter={set_north(value)}
    />
  </div>
}

fn set_meridians(west: Longitude, east: Longitude) {
  box = finder.asked.region
  finder.set_region(
    Region.between(west, east, box.south, box.north) else panic("its latitudes are in order")
  )
}

// An edge that's typed past the other takes it along, so that they can be typed in either order.
fn set_south(south: Latitude) {
  box = finder.asked.region
  north = if south < box.north { box.north } else { min(90, south + box.north - box.south) }
  finder.set_region(Region { ..box, south: min(south, north - 1), north })
}

fn set_north(north: Latitude) {
  box = finder.asked.region
  south = if box.south < north { box.south } else { max(-90, north - box.north + box.south) }
  finder.set_region(Region { ..box, south, north: max(north, south + 1) })
}
