import ./findings { find }
import ./samples { sample_cast, winter_search }
import ./thinning { Thinning }

test "each step of the funnel loses the casts that fail its test" {
  casts = [
    sample_cast(longitude: 0),
    sample_cast(date: "2020-07-01"),
    sample_cast(oxygen: [100], lowered_to: 100),
    sample_cast(oxygen: [100]),
    sample_cast(oxygen: [100, 200]),
    sample_cast(),
    sample_cast(oxygen: [100, 130, 170, 200]),
  ]
  outcomes = outcomes_of(find(casts, winter_search(), Thinning { is_on: true }))
  expect outcomes == Outcome.all
  expect Funnel(outcomes)
    == Funnel { in_region: 6, in_season: 5, listed: 4, spanning: 3, qualifying: 2, kept: 1 }
}
