import ./bands { Bands, Gap }
import ./plain { Wish }
import ./samples { sample_cast, span, winter_search }

fn reason(oxygen: List<Depth>) -> Text { explain(sample_cast(oxygen: oxygen), winter_search()) }

expect reason([100, 150, 200]) == "Its widest gap is 50 m."
expect reason([]) == "It has no good oxygen readings."
expect reason([101, 150, 200]) == "Good oxygen readings only start at 101 m."
expect reason([0, 190]) == "Good oxygen readings stop at 190 m."
expect reason([90, 150, 400]) == "Oxygen has a gap of 250 m, at 150–400 m."
expect reason([99, 201]) == "Good oxygen readings skip your depths, from 99 m to 201 m."
expect reason([99, 200]) == "Oxygen has a gap of 101 m, at 99–200 m."

test "holes are cut to the depth range" {
  holes = holes_in(sample_cast(oxygen: [0, 120, 160]), winter_search())
  expect holes.map(hole => hole.span) == [span(160, 200), span(100, 120)]
  late_start = holes_in(sample_cast(oxygen: [130, 170, 400]), winter_search())
  expect late_start.map(hole => hole.span) == [span(100, 130), span(170, 200)]
}

test "a cast has holes just when the search and the plain finder turn it away" (
  good: List<u8>,
  bad: List<u8>,
  max_gap: Gap,
) {
  cast = sample_cast(oxygen: good.map(it => Depth(it)), bad: bad.map(it => Depth(it)))
  asked = Search { ..winter_search(), bands: Bands(max_gap) }
  holes = holes_in(cast, asked)
  expect holes.is_empty() == Wish { variables: [:oxygen], bottom: 200 }.can_climb(cast, max_gap)
  expect holes.is_empty() == (asked.judge(cast) is :qualifies(_))
  expect holes.any(hole => not hole.is_gap()) == (asked.judge(cast) is :falls_short)
}
