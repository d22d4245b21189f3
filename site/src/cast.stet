// A cast is one lowering of instruments from a ship.
import time
import ./profile { Depth, Profile }
import ./region { Position }

// `places` is how many decimals the instrument reports.
pub table Variable | label: Str    | unit: Str | places: u8 {
  oxygen           | "Oxygen"      | "µmol/kg" | 1
  temperature      | "Temperature" | "°C"      | 2
  salinity         | "Salinity"    | "PSU"     | 3
  nitrate          | "Nitrate"     | "µmol/kg" | 1
}

pub data Cast {
  name: Text,
  ship: Text,
  position: Position,
  date: time.Date,
  lowered_to: Depth,
  profiles: Map<Variable, Profile>,
}
