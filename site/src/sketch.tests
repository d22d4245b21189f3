import ./region { Latitude }
import ./samples { box }

fn drag(from: (F64, F64), to: (F64, F64)) -> Region {
  start = Sketch(Point { east: from.0, north: from.1 }, box(-20, 10, 0, 30), 1.0)
  Sketch { ..start, pointer: Point { east: to.0, north: to.1 } }.region()
}

test "a drag over the date line gives the same region in either direction" {
  expect drag((170.2, 5.0), (189.8, -5.0)) == box(170, -170, -5, 5)
  expect drag((-170.0, -5.0), (-190.0, 5.0)) == box(170, -170, -5, 5)
}

test "a corner can be held on any turn of the world, and the opposite one stays put" {
  turn = each(0.0, 360.0)
  expect drag((turn + 10.4, 29.6), (turn + 25.0, 40.0)) == box(-20, 25, 0, 40)
  expect drag((turn - 20.0, 0.0), (turn + 15.0, 10.0)) == box(10, 15, 10, 30)
}

test "a drag that's flat, or that runs off the world, still gives a region" {
  expect drag((100.0, 90.0), (100.1, 95.0)) == box(100, 101, 89, 90)
  expect drag((100.0, 50.0), (900.0, -200.0)) == box(100, 100, -90, 50)
}

test "of a small region's corners, the one that's pressed is the one that's pulled" {
  start = Sketch(Point { east: 173.0, north: 33.0 }, box(170, 173, 30, 33), 4.5)
  expect Sketch { ..start, pointer: Point { east: 193.0, north: 50.0 } }.region()
    == box(170, -167, 30, 50)
}

test "if the region changes while a corner is held, the opposite corner is the new region's" {
  (from, to, changed, expected) = each(
    (155.0, 150.0, box(-40, -155, 28, 53), box(150, -155, 28, 58)),
    (155.0, 150.0, box(155, 40, 28, 53), box(150, 40, 28, 58)),
    (205.0, 220.0, box(-155, -155, 28, 53), box(-140, -155, 28, 58)),
  )
  start = Sketch(Point { east: from, north: 53.0 }, box(155, -155, 28, 53), 1.0)
  expect Sketch { ..start, base: changed, pointer: Point { east: to, north: 58.0 } }.region()
    == expected
}

test "if two corners that she holds are then parted, the way that she pulls still says which" {
  (to, expected) = each((190.0, box(-170, 180, 28, 58)), (175.0, box(170, 175, 28, 58)))
  start = Sketch(Point { east: 180.0, north: 53.0 }, box(180, 180, 28, 53), 1.0)
  pulled = Sketch { ..start, base: box(170, 180, 28, 53), pointer: Point { east: to, north: 58.0 } }
  expect pulled.region() == expected
}

// A press misses its corner by less than half of the 1° that corners are at least apart.
type Miss = Int where -4 <= it <= 4

test "whatever the region and the zoom, pulling a corner north or south moves only its own edge" (
  region: Region,
  is_east: Bool,
  is_north: Bool,
  tenths_east: Miss,
  tenths_north: Miss,
  to: Latitude,
) {
  (turn, reach) = (each(0, 360), each(1.0, 9.0))
  (held, fixed) = if is_north { (region.north, region.south) } else { (region.south, region.north) }
  if to == fixed { return }
  east =
    F64(turn + region.west + (if is_east { region.width } else { 0 })) + F64(tenths_east) / 10.0
  start = Sketch(Point { east, north: F64(held) + F64(tenths_north) / 10.0 }, region, reach)
  expect Sketch { ..start, pointer: Point { east, north: F64(to) } }.region()
    == Region { ..region, south: min(fixed, to), north: max(fixed, to) }
}

type Width = Int where 1 <= it <= 360

test "whatever the region, pulling a corner along its parallel moves one edge, to where it's left" (
  drawn: Region,
  is_east: Bool,
  is_north: Bool,
  tenths_east: Miss,
  width: Width,
) {
  (turn, reach) = (each(-360, 0, 360), each(1.0, 9.0))
  region = each(drawn, Region { ..drawn, width: 360 })

  // Where both corners are at one place, this pulls the east one west, and the west one east.
  (west, east) = (turn + region.west, turn + region.west + region.width)
  (from, to) = if is_east { (east, west + width) } else { (west, east - width) }
  north = F64(if is_north { region.north } else { region.south })
  start = Sketch(Point { east: F64(from) + F64(tenths_east) / 10.0, north }, region, reach)
  expect Sketch { ..start, pointer: Point { east: F64(to), north } }.region()
    == Region { ..region, west: if is_east { region.west } else { wrap(to) }, width }
}
