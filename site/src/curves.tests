import ./profile { Reading }
import ./samples { profile_at, sample_cast, span }

fn cast_with(readings: [Reading]) -> Cast {
  var cast = sample_cast()
  cast.profiles[:oxygen] = Profile(readings)
  cast
}

test "a line skips a flagged reading, and is cut at the ends of the range" {
  cast = cast_with([
    Reading { depth: 80, value: 300.0, flag: :good },
    Reading { depth: 120, value: 999.0, flag: :bad },
    Reading { depth: 160, value: 220.0, flag: :good },
    Reading { depth: 210, value: 120.0, flag: :good },
  ])
  expect path(trace_of(cast, :oxygen, span(100, 200))) == "M280.000 100L220.000 160L140.000 200"
}

test "nothing is guessed beyond the good readings" {
  expect value_at(profile_at([100, 200], bad: [0, 300]), each(99, 201)) is none
}

test "the median is of the chosen casts, whether there's an odd number of them or not" {
  casts =
    [90.0, 10.0, 20.0, 40.0].map(value => cast_with([Reading { depth: 5, value, flag: :good }]))
  expect median_at(casts, [0, 1, 2], :oxygen, 5) == 20.0
  expect median_at(casts, [0, 1, 2, 3], :oxygen, 5) == 30.0
  expect median_at(casts, [], :oxygen, 5) is none
}

expect limits([30.0, 10.0]) == (9.0, 31.0) and limits([]) == (-0.01, 0.01)
