// A frame for any chart in which depth runs down the page. What's drawn in it uses the data's own
// numbers as coordinates, and is stretched to fit. The labels are HTML, so they keep their size.
import ../axis
import ../bands { Split }
import ../holes { Hole }
import ../profile { Span }
import ../wording

// This much of a plot's height has room for a split's label, even in the lowest plot.
const label_percent = 7.0

pub data Spot { x: F64, depth: Int }

// `on.point` follows the pointer, and is given none when that leaves. A click chooses the cast
// that's `highlighted`. It can't go by its own position, which the browser rounds. A tap can also
// enter a typed field, so the cast may have left the plot by the time that it's chosen.
pub view DepthPlot(
  label: Str,
  range: Span,
  low: F64,
  high: F64,
  marks: List<(F64, Text)>,
  splits: List<Split>,
  highlighted: Size? = none,
  on.point: Spot?,
  on.choose: Size,
  children: view(),
  ...div,
) {
  // A finger only points while it's down, so the highlight has gone by the time of its click.
  var lifted_from: Size? = none
  live depths = axis.ticks(F64(range.top), F64(range.bottom), min(6, range.size()))
    .map(it => it.to_int_clamped())

  fn spot_under(event: PointerEvent) -> Spot {
    depth = F64(range.top) + F64(range.size()) * event.y / event.height
    Spot {
      x: low + (high - low) * event.x / event.width,
      depth: depth.round().to_int_clamped(range.top, range.bottom),
    }
  }

  // A click is only a shortcut, since the table offers the same things to the keyboard.
  <div
    class="plot"
    role="presentation"
    on.pointerdown={if event.touch or highlighted is none { on.point(spot_under(event)) }}
    on.pointerup={@lifted_from = highlighted}
    on.click={if @lifted_from.take() is some(index) { on.choose(index) }}
    ...
  >
    for depth in @depths {
      <div class="depth" style.top="{percent_down(range, depth)}%">
        <span>{wording.meters(depth)}</span>
      </div>
    }
    for i, mark in marks key i {
      <span
        class="mark"
        class.bare={mark.1.is_empty()}
        style.left="{100.0 * (mark.0 - low) / (high - low)}%"
      >
        {mark.1}
      </span>
    }
    <svg
      viewBox="{low} {range.top} {high - low} {range.size()}"
      preserveAspectRatio="none"
      role="img"
      aria-label={label}
      on.pointermove={on.point(spot_under(event))}
      on.pointerleave={on.point(none)}
    >
      children()
    </svg>
    for i, label_top in spread(splits.map(split => percent_down(range, split))) key i {
      <div class="split-line" style.top="{percent_down(range, splits[i])}%"></div>
      <span class="split-label" style.top="{label_top}%">"Split {wording.meters(splits[i])}"</span>
    }
  </div>
}

fn percent_down(range: Span, depth: Int) -> F64 {
  100.0 * F64(depth - range.top) / F64(range.size())
}

// Moves labels apart where their lines are close, and keeps them beside the plot.
fn spread(take tops: List<F64>) -> List<F64> {
  for i in 1..tops.size { tops[i] = max(tops[i], tops[i - 1] + label_percent) }
  for i in 0..tops.size {
    tops[i] = min(tops[i], 100.0 - label_percent * F64(tops.size - 1 - i))
  }

  tops
}

pub view HoleBand(hole: Hole, x: F64, width: F64) {
  <rect
    class={if hole.is_gap() { "hole is-gappy" } else { "hole is-falls_short" }}
    x={x}
    width={width}
    y={hole.span.top}
    height={hole.span.size()}
  />
}

// The splits' labels narrow a plot, which then has room for fewer marks.
pub fn value_marks(low: F64, high: F64, splits: [Split]) -> List<(F64, Text)> {
  axis.ticks(low, high, if splits.is_empty() { 6 } else { 4 }).map(value => (value, "{value}"))
}
