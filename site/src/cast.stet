// A cast is one lowering of instruments from a ship.
import time
import ./profile { Depth, Profile }
import ./region { Position }

// `ascii_unit` is for files, and `places` is how many decimals the instrument reports.
pub table Variable | label: Str    | unit: Str | ascii_unit: Str | places: u8 {
  oxygen           | "Oxygen"      | "µmol/kg" | "umol/kg"       | 1
  temperature      | "Temperature" | "°C"      | "degC"          | 2
  salinity         | "Salinity"    | "PSU"     | "PSU"           | 3
  nitrate          | "Nitrate"     | "µmol/kg" | "umol/kg"       | 1
}

pub data Cast {
  name: Text,
  ship: Text,
  position: Position,
  date: time.Date,
  lowered_to: Depth,
  profiles: Map<Variable, Profile>,
}

pub spec fn months_between(earlier: Cast, later: Cast) -> Int {
  12 * (later.date.year - earlier.date.year) + later.date.month - earlier.date.month
}
