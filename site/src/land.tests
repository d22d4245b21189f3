test "Kansas, the Sahara, the outback and both ends of Siberia are ashore" {
  (east, north) = each((-98.0, 38.0), (10.0, 22.0), (133.0, -25.0), (90.0, 62.0), (-176.0, 66.5))
  expect is_ashore(Point { east, north })
}

test "the oceans, the Mediterranean and Hudson Bay aren't" {
  (east, north) = each((-180.0, 0.0), (-30.0, 30.0), (75.0, -20.0), (18.0, 35.0), (-85.0, 59.0))
  expect not is_ashore(Point { east, north })
}
