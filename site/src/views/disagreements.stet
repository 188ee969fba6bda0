// Notes that can't all be true, side by side.
import ../kitchen
import ../rules/findings { Finding }
import ../rules/labels { size_text, subject_in_english, subject_name }
import ../rules/notes { Note }
import ./layout { Layout }
import ./note { NoteText, SetAsideButton }

view Disagreements() at "/disagreements" in Layout {
  <title>"Disagreements"</title>
  <header>
    <hgroup>
      <h1>"Where the notes disagree"</h1>
      <p>
        "Halfway between two memories is a dish that nobody remembers. So every side is kept, until you decide."
      </p>
    </hgroup>
  </header>
  if kitchen.disputes.is_empty() {
    <p class="paper empty">"No notes disagree at the moment."</p>
  }
  for finding in kitchen.disputes key finding.subject { <Disagreement finding={finding}/> }
  if not kitchen.notes_set_aside.is_empty() {
    <section>
      <h2>"Set aside"</h2>
      <p class="muted">"These are still in the box, but don't count toward any range."</p>
      <ul class="bare tiles set-aside">
        for note in kitchen.notes_set_aside { <NoteSlip note={note}/> }
      </ul>
    </section>
  }
}

pub view Disagreement(finding: Finding) {
  live subject = finding.subject

  <article class="disagreement">
    <h2>
      "The notes on "
      <a href="/measures/{@subject.measure}">{subject_name(kitchen.box, @subject)}</a>
      " disagree"
    </h2>
    <p>
      "They can't all be true of {subject_in_english(kitchen.box, @subject)}. Cook it each way for the same table, and then set aside any note that you no longer trust."
    </p>
    <div class="sides">
      for i, side in finding.sides() {
        <div class="camp">
          <span class="eyebrow">
            if i == 0 { "Either a full one is" } else { "Or it is" }
          </span>
          <h3>{size_text(@subject, [side.reading])}</h3>
          <ul class="bare">
            for note in side.notes { <NoteSlip note={note}/> }
          </ul>
        </div>
      }
    </div>
  </article>
}

view NoteSlip(note: Note) {
  <li class="paper slip"><NoteText note={note}/><SetAsideButton note={note}/></li>
}
