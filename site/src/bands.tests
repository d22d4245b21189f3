import ./samples { banded, span }

test "both halves of a split band start with its limit, in whatever order the splits are made" {
  var bands = banded([600], [50, 200])
  bands.add_split(1999)
  bands.add_split(1)
  expect bands.splits == [1, 600, 1999] and bands.limits == [50, 50, 200, 200]
}

test "a second split at one depth is refused, and so is a fourth" {
  var bands = banded([400, 410], [150, 60, 150])
  expect bands.add_split(400) fails Refusal.already_there
  bands.add_split(1500)
  expect bands.add_split(700) fails Refusal.too_many
  expect bands == banded([400, 410, 1500], [150, 60, 150, 150])
}

test "a split has the room that's strictly between its neighbors, and takes no limit along" {
  var bands = banded([400, 410, 1500], [10, 20, 30, 40])
  expect [0, 1, 2].map(split => bands.room_for(split)) == [(1, 409), (401, 1499), (411, 1999)]
  bands.move_split(1, 1499)
  expect bands.splits == [400, 1499, 1500] and bands.limits == [10, 20, 30, 40]
}

test "removing a split joins its bands under the smaller limit, whichever has that" {
  (split, expected) = each((0, banded([600], [50, 20])), (1, banded([300], [50, 20])))
  var bands = banded([300, 600], [50, 100, 20])
  bands.remove_split(split)
  expect bands == expected
}

test "a span that only touches a band has no part in it" {
  bands = banded([300], [50, 150])
  expect bands.part_of(span(300, 900), 0) is none and bands.part_of(span(100, 300), 1) is none
  expect bands.part_of(span(299, 900), 0) == span(299, 300)
  expect bands.part_of(span(299, 11_000), 1) == span(300, 11_000)
}
