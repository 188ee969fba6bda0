// Notes that can't all be true, side by side.
import ../rules/findings { Finding, Side }
import ../rules/labels { size_text, subject_in_english, subject_name }
import ../rules/notes { Note, Subject }
import ../state/kitchen
import ./layout { Layout }
import ./note { NoteText, SetAsideButton }
import ./weights { Weights }

const short_side = 5

view Disagreements() at "/disagreements" in Layout {
  <title>"Disagreements"</title>
  <header>
    <hgroup>
      <h1>"Where the notes disagree"</h1>
      <p>
        "Halfway between two memories is a dish that nobody remembers. So every side is kept, until you decide."
      </p>
    </hgroup>
  </header>
  if kitchen.disputes.is_empty() {
    <p class="paper empty">"No notes disagree at the moment."</p>
  }
  for finding in kitchen.disputes key finding.subject { <Disagreement finding={finding}/> }
  if not kitchen.notes_set_aside.is_empty() {
    <section>
      <h2>"Set aside"</h2>
      <p class="muted">"These are still in the box, but don't count toward any range."</p>
      <ul class="bare tiles set-aside">
        for note in kitchen.notes_set_aside { <NoteSlip note={note}/> }
      </ul>
    </section>
  }
}

// What a link calls the sides on this subject.
pub fn sides_key(subject: Subject) -> Text {
  if subject.ingredient is some(id) { "{subject.measure}-{id}" } else { "{subject.measure}" }
}

pub view Disagreement(finding: Finding, says_whose: Bool = false) {
  live subject = finding.subject

  <article class="disagreement" id="sides-{sides_key(@subject)}">
    <h2>
      "The notes on "
      <a href="/measures/{@subject.measure}">{subject_name(kitchen.box, @subject)}</a>
      " disagree"
    </h2>
    if says_whose {
      <p class="whose">"These are everyone's notes, whoever you're cooking for."</p>
    }
    <p>
      "They can't all be true of {subject_in_english(kitchen.box, @subject)}. Cook it each way for the same table, and then set aside any note that you no longer trust."
    </p>
    <div class="sides">
      for i, side in finding.sides() {
        <SideColumn subject={@subject} side={side} is_first={i == 0}/>
      }
    </div>
  </article>
}

// A note may allow many sides, so a long side shows only the notes that decide it until it's
// opened.
view SideColumn(subject: Subject, side: Side, is_first: Bool) {
  var is_open = false
  live at_first = if side.notes.size <= short_side { side.notes } else { side.deciding() }

  <div class="side-column">
    <span class="eyebrow">
      if is_first { "Either a full one is" } else { "Or it is" }
    </span>
    <h3><Weights text={size_text(subject, [side.range])}/></h3>
    <ul class="bare">
      for note in (if @is_open { side.notes } else { @at_first }) { <NoteSlip note={note}/> }
    </ul>
    if @at_first.size < side.notes.size {
      <button class="link" aria-expanded={@is_open} on.click={@is_open = not @is_open}>
        if @is_open { "Show fewer" } else { "Show all {side.notes.size} notes" }
      </button>
    }
  </div>
}

view NoteSlip(note: Note) {
  <li class="paper slip"><NoteText note={note}/><SetAsideButton note={note}/></li>
}
