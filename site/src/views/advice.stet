// What to try when nothing qualifies. It goes by the test that lost the last casts.
import ../bands { Gap }
import ../finder
import ../wording
import ./summary { focus_headline }

pub view Advice() {
  live left = finder.funnel

  <div class="alert warning advice section-head" role="status">
    if @left.in_region == 0 {
      <p>"No ship has worked here. Draw a region round some of the dots."</p>
    } else if @left.in_season == 0 {
      <p>"No cast here was made in your months. Pick some more on the dial."</p>
    } else if finder.limits_needed.min() is some(least) and Gap.of(least) is some(gap) {
      <p>
        "Every cast that's good at the ends and between has a gap of {wording.meters(gap)} or more."
      </p>
      <button class="small" on.click={allow(gap)}>"Allow {wording.meters(gap)}"</button>
    } else {
      <p>"No cast is good at the ends and between. Ask for fewer variables, or other depths."</p>
    }
  </div>
}

// The button goes with the advice, so the focus moves to the new count.
fn allow(gap: Gap) {
  finder.set_limit(0, gap)
  focus_headline()
}
