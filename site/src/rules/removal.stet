// Proves that a removed attempt leaves no trace. The ranges are worked out from the box alone, so
// an identical box has the same ranges.
import ./box { RecipeBox }
import ./cards { Attempt, AttemptId }

pub proof fn removal_undoes_entry(start: RecipeBox, id: AttemptId, attempt: Attempt) {
  require not start.attempts.has(id)
  claim identical(removed(entered(start, id, attempt), id), start)

  proof maps_go_by_entries()
  proof filter_all(start.attempts.entry_list(), entry => entry.key != id)
}

// The same cards are left if another attempt was entered or corrected before the removal.
pub proof fn removal_can_come_later(
  start: RecipeBox,
  id: AttemptId,
  later_id: AttemptId,
  later: Attempt,
) {
  require later_id != id
  claim removed(entered(start, later_id, later), id) == entered(removed(start, id), later_id, later)
}

fn entered(take box: RecipeBox, id: AttemptId, attempt: Attempt) -> RecipeBox {
  box.put_attempt(id, attempt) catch _ {}
  box
}

fn removed(take box: RecipeBox, id: AttemptId) -> RecipeBox {
  box.remove_attempt(id)
  box
}
