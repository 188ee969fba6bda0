// Which notes a line goes by, given who's eating.
import ./box { RecipeBox }
import ./diners { Diners, person_key }
import ./findings { Finding, Findings, by_subject }
import ./notes { Note, Subject, all_notes }

pub type Basis =
  | everyone  // Nobody is chosen.
  | fallback  // None of the chosen people has a tasting that counts, so everyone's do.
  | chosen
  | others_disagree  // The chosen people's notes agree, but everyone's don't.

pub data Advice { finding: Finding, basis: Basis }

// The findings from just the chosen people's tastings and the weighings. They start again from the
// box, since in everyone's findings a "just right" may have lost its leeway to someone else.
pub fn findings_for(box: RecipeBox, diners: Diners) -> Findings {
  if diners.is_everyone() { return Findings() }
  keys = diners.keys()
  by_subject(all_notes(box).filter(note => is_heard(note, keys)))
}

fn is_heard(note: Note, keys: [Text]) -> Bool {
  opinion = note.opinion else return true
  keys.has(person_key(opinion.taster))
}

// `everyones` is from findings_in, and `theirs` is from findings_for.
pub fn advice_on(
  subject: Subject,
  diners: Diners,
  everyones: Findings,
  theirs: Findings,
) -> Advice {
  if theirs.get(subject) is some(finding) and finding.notes.any(note => note.opinion is not none) {
    is_contested = everyones.get(subject) is some(whole) and whole.is_disputed()
    basis: Basis = if is_contested and not finding.is_disputed() {
      :others_disagree
    } else {
      :chosen
    }

    return Advice { finding, basis }
  }

  Advice {
    finding: everyones.get(subject) else Finding(subject, []),
    basis: if diners.is_everyone() { :everyone } else { :fallback },
  }
}
