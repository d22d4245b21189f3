// The map, on which she draws a region.
import ../finder
import ../viewport { Viewport, height, width }
import ./map_layers { MapLayers }

pub view RegionMap() {
  <div class="map">
    <svg id="map" viewBox="0 0 {width} {height}" role="img" aria-label="Map of the casts">
      <MapLayers sight={Viewport.around(finder.asked.region)} box={finder.asked.region}/>
    </svg>
  </div>
}
