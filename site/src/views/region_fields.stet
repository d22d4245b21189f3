// The region's edges as numbers, for exact work and for the keyboard.
import ../ends { Ends }
import ../finder
import ../region { Longitude, Region }
import ./number_field { NumberField }

pub view RegionFields() {
  live box = finder.asked.region
  live parallels = Ends { low: @box.south, high: @box.north }

  <div class="edges" role="group" aria-label="Region">
    <NumberField
      caption="West"
      label="West edge"
      number={@box.west}
      least={-180}
      most={180}
      unit={:degrees_east}
      on.enter={set_meridians(value, @box.east())}
    />
    <NumberField
      caption="East"
      label="East edge"
      number={@box.east()}
      least={-180}
      most={180}
      unit={:degrees_east}
      on.enter={set_meridians(@box.west, value)}
    />
    <NumberField
      caption="South"
      label="South edge"
      number={@box.south}
      least={-90}
      most={90}
      unit={:degrees_north}
      on.enter={set_parallels(@parallels.with_low(value, 90))}
    />
    <NumberField
      caption="North"
      label="North edge"
      number={@box.north}
      least={-90}
      most={90}
      unit={:degrees_north}
      on.enter={set_parallels(@parallels.with_high(value, -90))}
    />
  </div>
}

fn set_meridians(west: Longitude, east: Longitude) {
  box = finder.asked.region
  finder.set_region(
    Region.between(west, east, box.south, box.north) else panic("its latitudes are in order")
  )
}

fn set_parallels(ends: Ends) {
  finder.set_region(Region { ..finder.asked.region, south: ends.low, north: ends.high })
}
