// The file that she takes away, which has a line for each good reading.
import csv
import ./cast { Cast }
import ./search { Search }
import ./wording

pub fn readings_csv(casts: [Cast], kept: [Size], asked: Search) -> Text {
  var out = csv.Writer.for_programs(',', line_ending: :lf)
  out.write_row(["cast", "date", "latitude", "longitude", "variable", "depth_m", "value", "unit"])
  for index in kept.sorted() { write_cast(edit out, casts[index], asked) }
  out.take_text()
}

fn write_cast(edit out: csv.Writer, cast: Cast, asked: Search) {
  date = "{cast.date}"
  latitude = cast.position.degrees_north().to_fixed(2)
  longitude = cast.position.degrees_east().to_fixed(2)
  for variable in asked.variables {
    profile = cast.profiles.get(variable) else panic("a kept cast has every requested variable")
    for reading in profile.excerpt(asked.range).good {
      (depth, value) = ("{reading.depth}", wording.value(variable, reading.value))
      out.write_row([
        cast.name,
        date,
        latitude,
        longitude,
        variable.name,
        depth,
        value,
        variable.ascii_unit,
      ])
    }
  }
}
