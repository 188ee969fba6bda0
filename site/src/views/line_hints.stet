// The three hints under a line of the recipe form: what the guess left out, what to check after a
// rewording, and what saving will do.
import ../rules/phrase { Part, Parts }
import ../rules/recipe_draft { Edits, LineDraft, Reminder }
import ../state/kitchen

pub view LineHints(line: LineDraft, edits: Edits, times_weighed: Int) {
  live left_out = line.left_out(kitchen.box)
  live reminder = line.reminder(kitchen.box, edits)

  <small class="muted hint">
    if not @left_out.is_empty() {
      <strong class="left-out">{left_out_text(@left_out)}</strong>
      " "
    }
    if @reminder is some(reminder) {
      <strong class="reminder">{reminder_text(reminder, line.parts)}</strong>
      " "
    }
    {saving_text(line, times_weighed)}
  </small>
}

fn left_out_text(runs: [Text]) -> Text {
  "The guess left out “{runs.join("” and “")}”. Check the measure and ingredient."
}

fn reminder_text(reminder: Reminder, parts: Parts) -> Text {
  match reminder {
    :stale_parts(named) => "The words have changed, but {ask_to_check(named, "is still", parts)}"
    :whole_amount => "The words have changed. {ask_to_check(Part.all, "is", parts)}"
  }
}

fn ask_to_check(named: [Part], verb: Str, parts: Parts) -> Text {
  clauses = named.map(part => {
    held = parts.get(part)
    shown = if held.is_empty() { "empty" } else if part == :portion { "{held}" } else { "“{held}”" }
    "{part.label} {verb} {shown}"
  })

  last = clauses.size - 1
  if last == 0 { return "{clauses[0]}. Check it." }
  "{clauses[..last].join(", ")} and {clauses[last]}. Check them."
}

fn saving_text(line: LineDraft, times_weighed: Int) -> Text {
  if times_weighed > 0 {
    return "Weighed in {times_weighed.with_noun("attempt", "attempts")}, so it has to stay. Its notes will follow any correction."
  }

  (measure, ingredient) = (line.parts.measure, line.parts.ingredient)
  if measure.is_blank() {
    return if line.words.is_blank() { "" } else { "With no measure, it's kept as words alone." }
  }

  var additions = List<Text>()
  if kitchen.box.measure_named(measure) is none { additions.push("“{measure}” is a new measure.") }
  if not ingredient.is_blank() and kitchen.box.ingredient_named(ingredient) is none {
    additions.push("“{ingredient}” is a new ingredient.")
  }

  additions.join(" ")
}
