// The limit on gaps for each band of depth, and the splits between the bands.
import icons { Icon }
import widgets/toasts
import ../bands { Limit, deepest_split, largest_limit, most_splits }
import ../finder
import ../presses
import ../what_if
import ../wording
import ./number_field { NumberField, read_or_refuse }

// A band's slider has a stop, and a bar above it, for each of these.
const limit_stops: List<Limit> = List.filled_by(30, i => 10 * (i + 1))

live chosen = finder.asked.bands

pub view BandControls() {
  // This takes the focus when a split's controls go.
  <fieldset class="bands" tabindex="-1">
    <legend>"Largest gap between good readings"</legend>
    for band in 0..@chosen.limits.size {
      if band > 0 { <SplitField split={band - 1}/> }
      <BandLimit band={band}/>
    }
    <small class="muted">
      if @chosen.is_split() {
        "A band's bars show how many would qualify if only its limit changed."
      } else {
        "The bars show how many qualify at each limit."
      }
    </small>
    <NewSplit/>
    <small class="muted">
      "Split the water at up to {most_splits} depths, and each band has its own limit."
    </small>
  </fieldset>
}

view BandLimit(band: Int) {
  live limit = @chosen.limits[band]
  live label = if @chosen.is_split() {
    "Largest gap {wording.band(@chosen, band)}"
  } else {
    "Largest gap"
  }

  live counts = what_if.count_by_limit(finder.casts, finder.asked, band, limit_stops)

  action slide(to: Limit) {
    queue if running

    await presses.enter_now()
    finder.set_limit(band, to, gesture: presses.gesture_on("gap {band}"))
  }

  <div class="band">
    if @chosen.is_split() {
      <p>
        <b>{wording.band(@chosen, band)}</b>
        if not finder.asked.uses(band) { <span class="badge">"Unused: outside your depths"</span> }
      </p>
    }
    <NumberField
      caption="At most"
      label={@label}
      number={@limit}
      least={1}
      most={largest_limit}
      unit={:meters}
      on.enter={finder.set_limit(band, value)}
    />
    <div>
      <div class="yields" role="img" aria-label="How many casts qualify at each limit">
        for i, stop in limit_stops key i {
          <div
            title="{stop} m: {@counts[i]}"
            class.allowed={stop <= @limit}
            style.height="{100 * @counts[i] / max(1, finder.funnel.spanning)}%"
          ></div>
        }
      </div>
      <input
        type="range"
        aria-label="{@label} slider"
        min="10"
        max="300"
        step="10"
        value={@limit}
        on.input={slide(value)}
      />
    </div>
  </div>
}

view SplitField(split: Int) {
  live depth = @chosen.splits[split]
  live room = @chosen.room_for(split)

  <div class="split-row">
    <NumberField
      caption="Split at"
      label="Split {split + 1}"
      number={@depth}
      least={@room.0}
      most={@room.1}
      unit={:meters}
      why={if @chosen.splits.size > 1 { "A split can't reach or pass another." } else { "" }}
      on.enter={finder.move_split(split, value)}
    />
    <button
      class="ghost icon"
      aria-label="Remove the split at {wording.meters(@depth)}"
      on.click={finder.remove_split(split)}
    >
      <Icon name={icons.x}/>
    </button>
  </div>
}

// It has a button, since a phone's numeric keypad may have no Enter.
view NewSplit() {
  var typed = ""

  fn submit() {
    entered = read_or_refuse("New split", @typed, :meters, 1, deepest_split)
    @typed = ""
    depth = entered else return
    finder.add_split(depth) catch refusal {
      reason = match refusal {
        :too_many => "There can be at most {most_splits} splits. Remove one first."
        :already_there => "There's already a split at {wording.meters(depth)}."
      }

      toasts.show("New split: {reason}", kind: :error)
    }
  }

  <form class="split-row" on.submit={submit()}>
    <label class="input">
      "New split"
      <input inputmode="numeric" aria-label="New split" value={edit @typed}/>
      "m"
    </label>
    <button aria-label="Add the split">"Add"</button>
  </form>
}
