import icons { Icon }
import widgets/toasts
import widgets/tooltips
import ./examples
import ./finder
import ./views/advice { Advice }
import ./views/cast_sheet { CastSheet }
import ./views/cast_table { CastTables }
import ./views/controls { Controls }
import ./views/coverage { Coverage }
import ./views/map { RegionMap }
import ./views/profiles { Profiles }
import ./views/summary { DownloadButton, FunnelSteps, Headline }

view Page() {
  <div class="page">
    <Masthead/>
    <Controls/>
    <main>
      if finder.is_link_damaged {
        <p class="alert warning" role="alert">
          "The search in this link couldn't be read, so this is an example."
        </p>
      }
      <header class="section-head"><Headline/><div class="row"><DownloadButton/></div></header>
      <section class="chart-room dark" aria-label="Map"><RegionMap/><FunnelSteps/></section>
      if finder.kept.is_empty() { <Advice/> }
      if not finder.listed.is_empty() { <Coverage/> }
      if not finder.kept.is_empty() { <Profiles/> }
      if not finder.listed.is_empty() { <CastTables/> }
    </main>
    <CastSheet/>
    <toasts.ToastList/>
    <tooltips.Tooltips/>
  </div>
}

view Masthead() {
  <header class="masthead dark">
    <h1><Icon name={icons.anchor}/>"Ocean Profiles Worth Downloading"</h1>
    <span class="badge">"Made-up data"</span>
    <div class="examples" role="group" aria-label="Example searches">
      for example in examples.all {
        <button
          class="ghost small"
          aria-pressed={finder.asked == example.search}
          on.click={finder.ask(example.search)}
        >
          {example.title}
        </button>
      }
    </div>
  </header>
}
