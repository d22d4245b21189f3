// Searches to start from. The page opens on the first.
import ./bands { Bands }
import ./profile { Span }
import ./region { Region }
import ./search { Search }
import ./season { Season, all_months }

pub data Example { key title: Text, search: Search }

pub const all: List<Example> = [
  Example {
    title: "North Pacific winter",
    search: Search {
      region: Region { west: 155, width: 50, south: 28, north: 53 },
      season: Season([12, 1, 2]),
      variables: [:oxygen, :temperature],
      range: Span { top: 100, bottom: 900 },
      bands: Bands(100),
    },
  },
  Example {
    title: "Arabian Sea monsoon",
    search: Search {
      region: Region { west: 50, width: 27, south: 4, north: 26 },
      season: Season([6, 7, 8, 9]),
      variables: [:oxygen, :nitrate],
      range: Span { top: 0, bottom: 500 },
      bands: Bands(120),
    },
  },
  Example {
    title: "Southern Ocean summer",
    search: Search {
      region: Region { west: -180, width: 360, south: -72, north: -50 },
      season: Season([11, 12, 1, 2]),
      variables: [:oxygen, :temperature, :salinity],
      range: Span { top: 0, bottom: 1000 },
      bands: Bands(120),
    },
  },
  Example {
    title: "Deep North Atlantic",
    search: Search {
      region: Region { west: -62, width: 42, south: 48, north: 66 },
      season: Season(all_months),
      variables: [:temperature, :salinity],
      range: Span { top: 200, bottom: 1800 },
      bands: Bands(150),
    },
  },
]
