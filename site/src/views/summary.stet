// The answer in a sentence, and where the other casts were lost.
import browser
import icons { Icon }
import widgets/toasts
import ../download { readings_csv }
import ../finder
import ../outcomes { Outcome }
import ../period { all_years }
import ../wording

pub fn focus_headline() { Window.focus("headline") }

pub view Headline() {
  live funnel = finder.funnel

  <hgroup class="headline">
    <h2 id="headline" tabindex="-1" aria-live="polite">
      if @funnel.listed == 0 {
        "The catalog lists no such casts."
      } else {
        "The catalog lists {wording.casts(@funnel.listed)}. "
        <strong>
          match @funnel.qualifying {
            0 => "None holds up."
            1 => "1 holds up."
            else => "{@funnel.qualifying.with_commas()} hold up."
          }
        </strong>
      }
    </h2>
    <p>{wording.question(finder.asked)}</p>
  </hgroup>
}

// The casts that a step loses have the color that they have on the map, so this is its legend too.
pub view FunnelSteps() {
  live left = finder.funnel

  <ol class="funnel" aria-label="Casts left after each test">
    <Step label="In the region" count={@left.in_region} lost={:elsewhere} why="elsewhere"/>
    <Step
      label="In season"
      count={@left.in_season}
      lost={:out_of_season}
      why={
        if finder.asked.years == all_years { "in other months" } else { "in other months or years" }
      }
    />
    <Step
      label="Listed in the catalog"
      count={@left.listed}
      lost={:unlisted}
      why="too shallow or lacking a variable"
    />
    <Step
      label="Good at the ends and between"
      count={@left.spanning}
      lost={:falls_short}
      why="falling short"
    />
    <Step
      label="No gap over {wording.limit(finder.asked.bands)}"
      count={@left.qualifying}
      lost={:gappy}
      why="with a gap too wide"
    />
    if finder.thinned_by.is_on {
      <Step label="Best of area and year" count={@left.kept} lost={:thinned} why="thinned out"/>
    }
  </ol>
}

view Step(label: Str, count: Int, lost: Outcome, why: Str) {
  live lost_count = finder.cast_outcomes.count(outcome => outcome == lost)

  <li class="is-{lost.name}">
    <span>{label}</span>
    <b>{count.with_commas()}</b>
    <div class="track">
      <div class="is-kept" style.flex-grow={count}></div>
      <div style.flex-grow={@lost_count}></div>
    </div>
    <small class="key">"{@lost_count.with_commas()} {why}"</small>
  </li>
}

pub view DownloadButton() {
  fn save() {
    text = readings_csv(finder.casts, finder.kept, finder.asked)
    Files.download(File([text], "made-up-ocean-profiles.csv"))
  }

  <button
    class="primary"
    disabled={finder.kept.is_empty()}
    data-tip="A CSV of the good readings that span your depths"
    on.click={save()}
  >
    <Icon name={icons.download}/>
    "Download {wording.casts(finder.kept.size)}"
  </button>
}

pub view ShareButton() {
  fn share() {
    // The address bar may hold a damaged link, and it lags behind a slider.
    link = "{window.origin}{window.location.pathname}{finder.shown.address()}"
    if await Clipboard.write(link) {
      toasts.show("The link to this search is copied.", kind: :success)
    } else {
      toasts.show("This browser wouldn't copy it. The address bar has the same link.", kind: :error)
    }
  }

  <button class="ghost" on.click={await share()}><Icon name={icons.link}/>"Copy link"</button>
}
