// Proves that a removed attempt leaves the same entries, and that the same entries give the same
// ranges.
import ./box { RecipeBox }
import ./contradiction { without_compromise }
import ./entries { Attempt, AttemptId }
import ./findings { Finding, Findings, findings_in }
import ./notes { Note, Subject, all_notes }
import ./range { Range, only_the_notes_matter }
import ./written { is_written_in }

pub proof fn removal_undoes_entering(start: RecipeBox, id: AttemptId, attempt: Attempt) {
  require not start.attempts.has(id)
  claim identical(removed(entered(start, id, attempt), id), start)

  proof maps_go_by_entries()
  proof filter_all(start.attempts.entry_list(), entry => entry.key != id)
}

// The same entries are left if another attempt was entered or corrected before the removal.
pub proof fn removal_can_come_later(
  start: RecipeBox,
  id: AttemptId,
  later_id: AttemptId,
  later: Attempt,
) {
  require later_id != id
  claim removed(entered(start, later_id, later), id) == entered(removed(start, id), later_id, later)
}

// So nothing else about a box's past can show in a range: not the order that its entries were
// entered in, nor the ids that have been used up.
pub proof fn same_entries_give_same_ranges(ours: RecipeBox, theirs: RecipeBox, subject: Subject) {
  require has_same_entries(ours, theirs)
  require all_notes(ours) returns _ and all_notes(theirs) returns _
  claim if findings_in(ours) returns first and findings_in(theirs) returns second {
    first.get(subject)?.ranges == second.get(subject)?.ranges
  }

  prove every note: Note { is_written_in(note, ours) == is_written_in(note, theirs) }

  // So the two boxes have the same notes, in some order.
  prove every note: Note { all_notes(ours).has(note) == all_notes(theirs).has(note) }

  if findings_in(ours) returns first and findings_in(theirs) returns second {
    prove first.has(subject) == second.has(subject)
    if not first.has(subject) { return }
    our_notes = all_notes(ours).filter(note => note.subject == subject)
    their_notes = all_notes(theirs).filter(note => note.subject == subject)

    // Each finding is made from just its own box's notes on the subject.
    prove first[subject] == Finding(subject, our_notes)
    prove second[subject] == Finding(subject, their_notes)
    same_notes_give_same_ranges(subject, our_notes, their_notes)
  }
}

// `==` takes no notice of the order of a Map.
spec fn has_same_entries(ours: RecipeBox, theirs: RecipeBox) -> Bool {
  ours.measures == theirs.measures
    and ours.ingredients == theirs.ingredients
    and ours.recipes == theirs.recipes
    and ours.attempts == theirs.attempts
    and ours.weighings == theirs.weighings
}

proof fn same_notes_give_same_ranges(subject: Subject, ours: [Note], theirs: [Note]) {
  require every note: Note { ours.has(note) == theirs.has(note) }
  claim if Finding(subject, ours) returns first and Finding(subject, theirs) returns second {
    first.ranges == second.ranges
  }

  if Finding(subject, ours) returns first and Finding(subject, theirs) returns second {
    counted = ours.filter(note => not note.is_set_aside)
    also_counted = theirs.filter(note => not note.is_set_aside)
    same_ranges_are_allowed(counted, also_counted, first.notes, second.notes)
    same_ranges_are_allowed(also_counted, counted, second.notes, first.notes)
    only_the_notes_matter(
      first.notes.map(note => note.allows),
      second.notes.map(note => note.allows),
    )
  }
}

proof fn same_ranges_are_allowed(
  ours: [Note],
  theirs: [Note],
  our_kept: [Note],
  their_kept: [Note],
) {
  require every note: Note { ours.has(note) == theirs.has(note) }
  require our_kept == ours.map(note => without_compromise(note, ours))
  require their_kept == theirs.map(note => without_compromise(note, theirs))
  claim every range in our_kept.map(note => note.allows) {
    their_kept.map(note => note.allows).has(range)
  }

  prove every i in 0..ours.size { their_kept.map(note => note.allows).has(our_kept[i].allows) } by {
    same_leeway_is_lost(ours[i], ours, theirs)
  }
}

proof fn same_leeway_is_lost(note: Note, ours: [Note], theirs: [Note]) {
  require every other in ours { theirs.has(other) }
  require every other in theirs { ours.has(other) }
  claim without_compromise(note, ours) == without_compromise(note, theirs)
}

fn entered(take box: RecipeBox, id: AttemptId, attempt: Attempt) -> RecipeBox {
  box.put_attempt(id, attempt) catch _ {}
  box
}

fn removed(take box: RecipeBox, id: AttemptId) -> RecipeBox {
  box.remove_attempt(id)
  box
}
