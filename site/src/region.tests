import ./samples { box, place }

test "a region across the date line has both sides of it, and not the rest of the world" {
  region = box(170, -170, 0, 10)
  expect region.width == 20 and region.east() == -170 and region.crosses_date_line()
  expect region.has(place(500, each(17_000, 17_999, -18_000, -17_000)))
  expect not region.has(place(500, each(16_999, 0, -16_999)))
}

test "a cast on the date line is in a region that ends there, from either side" {
  expect box(170, 180, 0, 10).has(place(0, -18_000))
  expect box(170, -180, 0, 10) == box(170, 180, 0, 10)
  expect box(180, -170, 0, 10).has(place(1000, -18_000))
  expect not box(170, 180, 0, 10).crosses_date_line()
}

test "edges on one meridian make a belt round the world" {
  belt = box(30, 30, -60, -50)
  expect belt.has(place(-5500, each(2999, 3000, 3001, -18_000)))
  expect not belt.has(place(each(-4999, -6001), 0))
  expect box(-180, 180, -90, 90) == Region { west: -180, width: 360, south: -90, north: 90 }
}

expect Region.between(0, 10, 20, 20) is none
