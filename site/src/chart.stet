// Every spark that was judged, at its true distance from the mast.
import ./plot { Axis }
import ./watch { Watch }
import ./wording { centimeters }

pub view Chart(watches: List<Watch>) {
  live axis = plot.shared_axis(watches)

  <figure class="chart">
    <figcaption>
      <span><span class="dot"></span>"Looked behind the mast"</span>
      <span><span class="dot ahead"></span>"Looked ahead of it"</span>
      <span><span class="level"></span>"Looked level"</span>
    </figcaption>
    for stood in watches key stood.sea { <Strip stood={stood} axis={@axis}/> }
    <div class="ticks" aria-hidden="true">
      for tick in @axis.first..=@axis.last {
        mm = tick * @axis.tick_mm
        <span style.left="{@axis.percent(mm)}%">
          if mm == 0 { "Mast" } else { "{centimeters(mm)}" }
        </span>
      }
    </div>
    <small>
      "Where each spark really was, in centimeters ahead of the mast. Leftward sweeps are above rightward ones."
      if watches.any(stood => stood.round > 1) { " In each, the earliest spark is at the top." }
    </small>
  </figure>
}

view Strip(stood: Watch, axis: Axis) {
  lead_mm = stood.reading()?.lead_mm() else panic("only finished watches are charted")
  dots = plot.dots(stood)

  <div
    class="strip"
    class.stepped={stood.round > 1}
    style.padding-bottom="{plot.drop_px(stood, dots.size - 1)}px"
    role="img"
    aria-label="{stood.sea.title}: a spark looked level at {centimeters(lead_mm)} cm"
  >
    <span class="name">{stood.sea.title}</span>
    <span class="mast" style.left="{axis.percent(0)}%"></span>
    <span class="level" style.left="{axis.percent(lead_mm)}%"></span>
    for index, dot in dots key index {
      <span
        class="dot {dot.heading.name}"
        class.ahead={dot.looked_ahead}
        style.left="{axis.percent(dot.lead_mm)}%"
        style.margin-top="{plot.drop_px(stood, index)}px"
      ></span>
    }
  </div>
}
