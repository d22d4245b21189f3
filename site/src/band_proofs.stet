// What the search promises about a change to the bands.
import ./bands { Bands }
import ./cast { Cast }
import ./search { Search }

pub proof fn raising_a_limit_loses_no_cast(search: Search, raised: Bands, cast: Cast) {
  require raised.splits == search.bands.splits
  require every band in 0..raised.limits.size { raised.limits[band] >= search.bands.limits[band] }
  require search.judge(cast) is :qualifies(_)
  claim Search { ..search, bands: raised }.judge(cast) is :qualifies(_)
}

// The searches differ only in their bands, which give each meter between her depths the same limit.
// That's so after `add_split`, and after any change to the limit of an unused band.
pub spec fn ask_as_much(search: Search, other: Search) -> Bool {
  identical(other, Search { ..search, bands: other.bands })
    and every depth in search.range.top..search.range.bottom {
      search.bands.limit_at(depth) == other.bands.limit_at(depth)
    }
}

pub proof fn same_limits_give_the_same_verdict(search: Search, other: Search, cast: Cast) {
  require ask_as_much(search, other)
  claim search.judge(cast) == other.judge(cast)
}
