// Saves an attempt, and remembers the box from before it, for "What that attempt taught us".
import ../rules/attempt_draft { AttemptDraft }
import ../rules/box { RecipeBox }
import ../rules/entries { AttemptId, RecipeId }
import ./kitchen

// It has the box from before and after, since its lessons depend on who's being cooked for.
pub data SavedAttempt { recipe: RecipeId, earlier: RecipeBox, box: RecipeBox }

// It's out of date as soon as the box changes again.
var latest: SavedAttempt? = none
pub live just_saved: SavedAttempt? = if @latest?.box == kitchen.box { @latest } else { none }

// Without an id, it's a new attempt.
pub fn save(id: AttemptId?, draft: AttemptDraft) {
  earlier = copy kitchen.box
  kitchen.save(it => it.put_attempt(id else AttemptId(it.new_id()), draft.finish()))
  @latest = SavedAttempt { recipe: draft.recipe, earlier, box: kitchen.box }
}
