import icons { Icon }
import widgets/toasts
import widgets/tooltips
import ./examples
import ./finder
import ./presses
import ./views/advice { Advice }
import ./views/cast_sheet { CastSheet }
import ./views/cast_table { CastTables }
import ./views/controls { Controls }
import ./views/coverage { Coverage }
import ./views/map { RegionMap }
import ./views/profiles { Profiles }
import ./views/summary { DownloadButton, FunnelSteps, Headline, ShareButton }

view Page() {
  <div class="page" on.mount={presses.listen()}>
    <Masthead/>
    <Controls/>
    <main>
      if finder.is_link_damaged {
        <p class="alert warning" role="alert">
          "The search in this link couldn't be read, so this is an example."
        </p>
      }
      <header class="section-head">
        <Headline/><div class="row"><ShareButton/><DownloadButton/></div>
      </header>
      <section class="chart-room dark" aria-label="Map"><RegionMap/><FunnelSteps/></section>
      if finder.kept.is_empty() { <Advice/> }
      if not finder.listed.is_empty() { <Coverage/> }
      if not finder.kept.is_empty() { <Profiles/> }
      if not finder.listed.is_empty() { <CastTables/> }
      <Rules/>
    </main>
    <CastSheet/>
    <toasts.ToastList/>
    <tooltips.Tooltips/>
  </div>
}

view Masthead() {
  <header class="masthead dark">
    <h1><Icon name={icons.anchor}/>"Ocean Profiles Worth Downloading"</h1>
    <span class="badge">"Made-up data"</span>
    <div class="examples" role="group" aria-label="Example searches">
      for example in examples.all {
        <button
          class="ghost small"
          aria-pressed={finder.asked == example.search}
          on.click={finder.ask(example.search)}
        >
          {example.title}
        </button>
      }
    </div>
  </header>
}

view Rules() {
  <footer class="rules">
    <p class="caption">
      <b>"What qualifies. "</b>
      "Each variable needs a good reading at or above your top depth, one at or below your bottom "
      "depth, at least one within your range, and no gap that's over "
      if finder.asked.bands.is_split() {
        "the limit of any band that it reaches into between your depths. "
      } else {
        "your limit. "
      }
      "Suspect, bad and unchecked readings don't count."
    </p>
    <p class="caption">
      <b>"What thinning keeps. "</b>
      "Every area and year that had a qualifying cast keeps exactly one. A season that runs through "
      "New Year counts as one year, unless you choose calendar years."
    </p>
    <p class="caption">
      <b>"What's made up. "</b>
      "Every ship, cast and reading comes from a toy ocean, and the coasts are sketched by hand. "
      "Don't publish with it, or steer by it."
    </p>
  </footer>
}
