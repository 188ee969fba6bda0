// The parts of a note, wherever one is shown.
import locale
import ../rules/figures { grams_text }
import ../rules/labels { amount_name }
import ../rules/notes { Note }
import ../state/kitchen
import ./gauge { tone_of }
import ./weights { Weights }

pub view NoteText(note: Note) {
  <div class="note">
    <p class="claim">
      <strong>{note.opinion?.taster else "The scales"}</strong>
      " · " <Weights text={grams_text(note.grams)}/> " "
      <span class="tag" data-tone={tone_of(note)}>
        {note.opinion?.verdict.label else "weighed"}
      </span>
    </p>
    if not note.remark.is_blank() { <q>{note.remark}</q> }
    <small class="muted">
      {amount_name(kitchen.box, note.amount)}
      if note.opinion is some(opinion) {
        " in "
        <a href="/recipes/{opinion.recipe}">{kitchen.box.recipes[opinion.recipe].name}</a>
      }
      if note.batch != :full { ", {note.batch.label} batch" }
      ", {locale.date(note.date)}"
    </small>
  </div>
}

pub view SetAsideButton(note: Note) {
  if note.is_set_aside {
    <button
      class="small ghost"
      aria-label="Count again: {short_name(note)}"
      on.click={kitchen.count_again(note.source)}
    >
      "Count again"
    </button>
  } else {
    <button
      class="small ghost"
      aria-label="Set aside: {short_name(note)}"
      on.click={kitchen.set_aside(note.source)}
    >
      "Set aside"
    </button>
  }
}

pub fn short_name(note: Note) -> Text {
  "{note.opinion?.taster else "weighing"}, {grams_text(note.grams)}"
}
