// What to try when nothing qualifies. It goes by the test that lost the last casts.
import ../bands { Bands }
import ../finder
import ../search { Search }
import ../what_if { Offer }
import ../wording
import ./summary { focus_headline }

pub view Advice() {
  live left = finder.funnel

  <div class="alert warning advice section-head" role="status">
    if @left.in_region == 0 {
      <p>"No ship has worked here. Draw a region round some of the dots."</p>
    } else if @left.in_season == 0 {
      years = what_if.years_with_casts(finder.casts, finder.asked).map(year => "{year}")
      if years.is_empty() {
        <p>"No cast here was made in your months. Pick some more on the dial."</p>
      } else {
        <p>
          "The casts here in your months are from other years. Try {wording.series(years, "or")}."
        </p>
      }
    } else if what_if.offer(finder.casts, finder.asked) is some(offer) {
      <Offered offer={offer}/>
    } else {
      <p>"No cast is good at the ends and between. Ask for fewer variables, or other depths."</p>
    }
  </div>
}

view Offered(offer: Offer) {
  (now, gap) = (finder.asked.bands, offer.merit.worst_gap)
  width = wording.meters(gap.width)

  if now.is_split() {
    <p>
      "Every cast that's good at the ends and between has a gap over its limit. The best is "
      "{finder.casts[offer.index].name}, whose worst gap is {width}, against a limit of "
      "{wording.meters(gap.limit)}."
    </p>
  } else {
    <p>"Every cast that's good at the ends and between has a gap of {width} or more."</p>
  }
  <button class="small" on.click={allow(offer.bands)}>
    "Allow {if now.is_split() { raised_limits(now, offer.bands) } else { width }}"
  </button>
}

fn raised_limits(now: Bands, next: Bands) -> Text {
  wording.limits(next, band => next.limits[band] != now.limits[band])
}

// The button goes with the advice, so the focus moves to the new count.
fn allow(bands: Bands) {
  finder.ask(Search { ..finder.asked, bands })
  focus_headline()
}
