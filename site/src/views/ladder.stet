// A chart of how a range narrowed. Each note is a rung, with a bar across the sizes that it allows,
// and the ranges run down through them all.
import icons { Icon }
import ../rules/axis { Axis }
import ../rules/figures { rounded_text }
import ../rules/findings { Finding }
import ../rules/labels { size_text, unit_of }
import ../rules/notes { Note }
import ../rules/scale { Scale }
import ../state/undo
import ./gauge { Band, tone_of }
import ./note { NoteText, SetAsideButton, short_name }

// With more ranges than this, they're drawn once on the ruler, and not again on each rung.
const max_strips = 5

pub view Ladder(finding: Finding) {
  live notes = finding.notes + finding.set_aside
  live axis = Axis.fitting(if finding.notes.is_empty() { finding.set_aside } else { finding.notes })

  <div class="ladder">
    <div class="rung">
      <small class="muted">
        "Each bar is what one note allows, in {unit_of(finding.subject)}. The shaded strip is what's left."
      </small>
      <div class="ruler">
        if finding.ranges.size > max_strips { <Strips finding={finding} axis={@axis}/> }
        for i in 0..=@axis.steps {
          size = i * @axis.step
          <small style.left="{@axis.percent(size)}%">{rounded_text(Scale {}.grams_of(size))}</small>
        }
      </div>
    </div>
    for note in @notes { <Rung note={note} finding={finding} axis={@axis}/> }
  </div>
}

view Strips(finding: Finding, axis: Axis) {
  for range in finding.ranges key range.low {
    <Band class="strip" axis={axis} range={range} data-tone={finding.progress()}/>
  }
}

view Rung(note: Note, finding: Finding, axis: Axis) {
  <div class="rung" class.set-aside={note.is_set_aside}>
    <NoteText note={note}/>
    <div class="track" role="img" aria-label="Allows {size_text(note.subject, [note.allows])}">
      if finding.ranges.size <= max_strips { <Strips finding={finding} axis={axis}/> }
      <Band class="allowed" axis={axis} range={note.allows} data-tone={tone_of(note)}/>
    </div>
    <div class="actions">
      if note.source is :weighing(id) {
        <button
          class="ghost icon"
          aria-label="Remove: {short_name(note)}"
          on.click={undo.remove_weighing(id)}
        >
          <Icon name={icons.trash_2}/>
        </button>
      }
      <SetAsideButton note={note}/>
    </div>
  </div>
}
