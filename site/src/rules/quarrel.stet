// The harm that the rules on conflicts are there to prevent, in terms of the entries alone.
import ./box { RecipeBox }
import ./entries { AttemptId, Trial }
import ./findings { findings_in, is_conflict_in }
import ./notes { all_notes, subject_of }
import ./written { amount_tried, has_tastings, is_tasting }

// Whatever else is in the box, two people who said different things about one pot never seem to
// agree.
pub proof fn a_quarrel_at_the_table_is_shown(
  box: RecipeBox,
  id: AttemptId,
  trial: Trial,
  mine: Size,
  yours: Size,
) {
  require box.attempts.has(id) and box.attempts[id].trials.has(trial)
  require mine < trial.tastings.size and yours < trial.tastings.size
  require not trial.tastings[mine].is_set_aside and not trial.tastings[yours].is_set_aside
  require trial.tastings[mine].verdict != trial.tastings[yours].verdict
  require all_notes(box) returns _
  claim if amount_tried(box, box.attempts[id], trial) is some(amount)
      and findings_in(box) returns found {
    found.get(subject_of(box, amount)) is some(finding) and finding.is_disputed()
  }

  attempt = box.attempts[id]
  amount = amount_tried(box, attempt, trial) else return
  notes = all_notes(box)
  prove has_tastings(notes, box, id, attempt, trial)
  first = notes.first_where(note => is_tasting(note, box, id, attempt, trial, mine)) else never
  second = notes.first_where(note => is_tasting(note, box, id, attempt, trial, yours)) else never
  prove first.subject == subject_of(box, amount) and second.subject == first.subject
  prove is_conflict_in(box, first, second) or is_conflict_in(box, second, first)
}
