import ./samples { share }

test "fractions are in the order of their shares, however close those are" (
  one: Share,
  other: Share,
) {
  expect (one.fraction() < other.fraction()) == one.is_below(other)
  expect share(10_998, 10_999).fraction() < share(10_999, 11_000).fraction()
  expect share(29, 6351).fraction() == share(50, 10_950).fraction()
}
