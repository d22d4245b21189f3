fn ends(low: Int, high: Int) -> Ends { Ends { low, high } }

test "an end that's typed short of the other leaves it alone" {
  expect ends(10, 30).with_low(29, 90) == ends(29, 30)
  expect ends(10, 30).with_high(11, -90) == ends(10, 11)
}

test "an end that's typed on or past the other takes it along, as far as there's room" {
  expect ends(10, 30).with_low(30, 90) == ends(30, 50)
  expect ends(10, 30).with_low(80, 90) == ends(80, 90)
  expect ends(10, 30).with_high(10, -90) == ends(-10, 10)
  expect ends(10, 30).with_high(-5, -20) == ends(-20, -5)
}

test "an end that's typed at the very limit stops one short of it" {
  expect ends(10, 30).with_low(90, 90) == ends(89, 90)
  expect ends(10, 30).with_high(-90, -90) == ends(-90, -89)
}
