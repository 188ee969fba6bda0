// A small drawing of a finding: a band for each range, and a mark for each weight that was tried.
import ../rules/axis { Axis }
import ../rules/findings { Finding }
import ../rules/notes { Note }
import ../rules/range { Range }
import ../rules/scale { taste_leeway }

pub view Gauge(finding: Finding) {
  live axis = Axis.fitting(finding.notes)

  <div class="gauge" aria-hidden="true">
    for range in finding.ranges key range.low {
      <Band axis={@axis} range={range} data-tone={finding.progress()}/>
    }
    for note in finding.notes {
      <i class="tried" data-tone={tone_of(note)} style.left="{@axis.percent(note.size)}%"></i>
    }
  </div>
}

pub view GaugeKey() {
  <p class="legend muted">
    <span><i class="tried" data-tone="too_little"></i>"too little"</span>
    <span><i class="tried" data-tone="right"></i>"just right, give or take {taste_leeway}%"</span>
    <span><i class="tried" data-tone="too_much"></i>"too much"</span>
    <span><i class="tried" data-tone="weighed"></i>"weighed in the measure itself"</span>
  </p>
}

// A bar across a range, which fades out at an end that's open.
pub view Band(axis: Axis, range: Range, ...div) {
  <div
    class="band"
    class.no-floor={not range.has_floor()}
    class.no-ceiling={not range.has_ceiling()}
    style.left="{axis.percent(range.low)}%"
    style.right="{(100.0 - axis.percent(range.high)).round_to(1)}%"
    ...
  ></div>
}

pub type Tone = weighed | too_little | right | too_much

pub fn tone_of(note: Note) -> Tone {
  match note.opinion?.verdict {
    none => :weighed
    some(:too_little) => :too_little
    some(:right) => :right
    some(:too_much) => :too_much
  }
}
