// Which notes a line goes by, given who's eating.
import unicode
import ./box { RecipeBox }
import ./contradiction { disagree }
import ./diners { Diners, person_key }
import ./findings { Finding, Findings, by_subject, findings_in, is_conflict_in }
import ./notes { Note, Subject, all_notes }

pub type Basis =
  | no_notes  // None counts, whoever is chosen.
  | everyone  // Nobody is chosen.
  | fallback  // None of the chosen people has a tasting that counts, so everyone's do.
  | chosen
  | others_disagree  // The chosen people's notes agree, but everyone's don't.

pub data Advice { finding: Finding, basis: Basis }

// The findings from just the chosen people's tastings and the weighings. They start again from the
// box, since in everyone's findings a "just right" may have lost its leeway to someone else.
pub fn findings_for(box: RecipeBox, diners: Diners) -> Findings {
  claim every note in notes_for(box, diners) { note.opinion is none or result.has(note.subject) }
  claim every subject, finding in result {
    finding == Finding(subject, notes_for(box, diners).filter(note => note.subject == subject))
  }

  claim if diners.names.is_empty() { result.size == 0 }

  if diners.is_everyone() { return Findings() }
  by_subject(notes_for(box, diners))
}

fn notes_for(box: RecipeBox, diners: Diners) -> List<Note> {
  claim result == all_notes(box).filter(note => note.opinion is none or is_tasted_by(note, diners))

  without_others(all_notes(box), diners)
}

fn without_others(notes: [Note], diners: Diners) -> List<Note> {
  claim result == notes.filter(note => note.opinion is none or is_tasted_by(note, diners))

  keys = diners.keys()
  var kept = List<Note>()
  for at, note in notes {
    invariant kept == notes[..at].filter(it => it.opinion is none or is_tasted_by(it, diners))

    if note.opinion is some(opinion) and not keys.has(person_key(opinion.taster)) { continue }
    kept.push(note)
  }

  kept
}

// `everyones` is from findings_in, and `theirs` is from findings_for.
pub fn advice_on(
  subject: Subject,
  diners: Diners,
  everyones: Findings,
  theirs: Findings,
) -> Advice {
  if theirs.get(subject) is some(finding) and finding.notes.any(note => note.opinion is not none) {
    is_contested = everyones.get(subject) is some(whole) and whole.is_disputed()
    basis: Basis = if is_contested and not finding.is_disputed() {
      :others_disagree
    } else {
      :chosen
    }

    return Advice { finding, basis }
  }

  finding = everyones.get(subject) else Finding(subject, [])
  if finding.notes.is_empty() { return Advice { finding, basis: :no_notes } }
  Advice { finding, basis: if diners.is_everyone() { :everyone } else { :fallback } }
}

spec fn is_tasted_by(note: Note, diners: Diners) -> Bool {
  note.opinion is some(opinion)
    and any name in diners.names { unicode.name_key(name) == unicode.name_key(opinion.taster) }
}

spec fn has_a_tasting(notes: [Note], subject: Subject) -> Bool {
  any note in notes {
    note.subject == subject and note.opinion is not none and not note.is_set_aside
  }
}

// A line goes by the chosen people's tastings and the weighings, as if nobody else had tasted. If
// none of theirs counts, it goes by everyone's notes and says so, unless there are none of those.
pub proof fn a_line_goes_by_the_chosen(box: RecipeBox, diners: Diners, subject: Subject) {
  require all_notes(box) returns _

  claim if findings_in(box) returns everyones
      and findings_for(box, diners) returns theirs
      and advice_on(subject, diners, everyones, theirs) returns advice {
    if has_a_tasting(notes_for(box, diners), subject) {
      advice.finding
          == Finding(subject, notes_for(box, diners).filter(note => note.subject == subject))
        and advice.basis is :chosen | :others_disagree
    } else {
      advice.finding == (everyones.get(subject) else Finding(subject, []))
        and advice.basis
          == if advice.finding.notes.is_empty() {
            Basis.no_notes
          } else if diners.names.is_empty() {
            Basis.everyone
          } else {
            Basis.fallback
          }
    }
  }

  if findings_for(box, diners) returns theirs {
    notes = notes_for(box, diners)
    if not theirs.has(subject) { return }
    heard = notes.filter(note => note.subject == subject)
    a_tasting_is_kept(subject, notes, heard)
  }
}

// Whoever is chosen, a line speaks of a disagreement just when everyone's notes have one.
pub proof fn choosing_hides_no_disagreement(box: RecipeBox, diners: Diners, subject: Subject) {
  require all_notes(box) returns _
  claim if findings_in(box) returns everyones
      and findings_for(box, diners) returns theirs
      and advice_on(subject, diners, everyones, theirs) returns advice {
    (advice.finding.is_disputed() or advice.basis == :others_disagree)
        == (everyones.get(subject) is some(whole) and whole.is_disputed())
      and not (advice.finding.is_disputed() and advice.basis == :others_disagree)
  }

  // Two of the chosen people's notes that disagree are both in the box, and so disagree there too.
  if findings_in(box) returns everyones and findings_for(box, diners) returns theirs {
    if not theirs.has(subject) or not theirs[subject].is_disputed() { return }
    heard = notes_for(box, diners).filter(note => note.subject == subject)
    prove every note in heard { all_notes(box).has(note) and note.subject == subject }
    prove any first in heard {
      any second in heard { disagree(first, second) }
    }

    prove any first in heard {
      any second in heard { is_conflict_in(box, first, second) }
    }

    prove everyones.get(subject) is some(whole) and whole.is_disputed()
  }
}

proof fn a_tasting_is_kept(subject: Subject, notes: [Note], heard: [Note]) {
  require heard == notes.filter(note => note.subject == subject)
  claim if Finding(subject, heard) returns finding {
    finding.notes.any(note => note.opinion is not none) == has_a_tasting(notes, subject)
  }

  prove has_a_tasting(notes, subject)
    == any note in heard { note.opinion is not none and not note.is_set_aside }
}
