import ./bands { Bands, Limit, Split }
import ./plain { Wish }
import ./samples { banded, sample_cast, span, winter_search }

fn reason(oxygen: List<Depth>) -> Text { explain(sample_cast(oxygen: oxygen), winter_search()) }

expect reason([100, 150, 200]) == "Its widest gap is 50 m."
expect reason([]) == "It has no good oxygen readings."
expect reason([101, 150, 200]) == "Good oxygen readings only start at 101 m."
expect reason([0, 190]) == "Good oxygen readings stop at 190 m."
expect reason([90, 150, 400]) == "Oxygen has a gap of 250 m, at 150–400 m."
expect reason([99, 201]) == "Good oxygen readings skip your depths, from 99 m to 201 m."
expect reason([99, 200]) == "Oxygen has a gap of 101 m, at 99–200 m."

test "holes are cut to the depth range" {
  holes = holes_in(sample_cast(oxygen: [0, 120, 160]), winter_search())
  expect holes.map(hole => hole.span) == [span(160, 200), span(100, 120)]
  late_start = holes_in(sample_cast(oxygen: [130, 170, 400]), winter_search())
  expect late_start.map(hole => hole.span) == [span(100, 130), span(170, 200)]
}

test "a cast has holes just when the search and the plain finder turn it away" (
  good: List<u8>,
  bad: List<u8>,
  max_gap: Limit,
) {
  cast = sample_cast(oxygen: good.map(it => Depth(it)), bad: bad.map(it => Depth(it)))
  asked = Search { ..winter_search(), bands: Bands(max_gap) }
  holes = holes_in(cast, asked)
  expect holes.is_empty() == Wish { variables: [:oxygen], bottom: 200 }.can_climb(cast, max_gap)
  expect holes.is_empty() == (asked.judge(cast) is :qualifies(_))
  expect holes.any(hole => not hole.is_gap()) == (asked.judge(cast) is :falls_short)
}

fn reason_with(bands: Bands, oxygen: List<Depth>) -> Text {
  explain(sample_cast(oxygen: oxygen), Search { ..winter_search(), bands })
}

test "once there's a split, a sentence gives the worst gap with its limit" {
  bands = banded([130], [10, 40])
  expect reason_with(bands, [100, 110, 120, 130, 165, 200]) == "Its worst gap is 10 of 10 m."
  expect reason_with(bands, [100, 130, 200])
    == "Oxygen has a gap of 30 m, at 100–130 m, against a limit of 10 m."
  expect reason_with(bands, [100, 110, 130, 210])
    == "Oxygen has a gap of 80 m, at 130–210 m, against a limit of 40 m."
  expect reason_with(bands, [100, 190]) == "Good oxygen readings stop at 190 m."
}

test "with any bands, the gaps that are marked are just those that break their own limit" (
  good: List<u8>,
  depths: (u8, u8, u8),
  limits: (u8, u8, u8, u8),
) {
  splits = Set.of([depths.0, depths.1, depths.2].map(it => Split(1 + Int(it)))).keys().sorted()
  gaps = [limits.0, limits.1, limits.2, limits.3].map(it => Limit(1 + Int(it) / 2))
  cast = sample_cast(oxygen: good.map(it => Depth(it)))
  asked = Search { ..winter_search(), bands: banded(splits, gaps[..splits.size + 1]) }
  wish = Wish {
    variables: [:oxygen],
    bottom: 200,
    max_gap: gaps[0],
    splits: List.filled_by(splits.size, i => (Int(splits[i]), Int(gaps[i + 1]))),
  }

  holes = holes_in(cast, asked)
  expect holes.is_empty() == wish.holds_up(cast)
  expect holes.is_empty() == (asked.judge(cast) is :qualifies(_))

  // A gap that skips the whole range is marked as that, whatever its width.
  broken =
    wish.gaps(cast).filter(it => it.width() > it.limit and (it.top >= 100 or it.bottom <= 200))
  expect holes.filter(hole => hole.is_gap()).map(hole => hole.fault)
    == broken.map(it => Fault.gap(span(it.top, it.bottom), it.limit))
  expect explain(cast, asked).contains("worst gap") == holes.is_empty()
}
