// Saves an attempt, and remembers the box from before it, for "What that attempt taught us".
import ../rules/attempt_draft { AttemptDraft }
import ../rules/box { RecipeBox }
import ../rules/entries { AttemptId, RecipeId }
import ./kitchen

// It has the box from before and after, since what changed depends on who's being cooked for.
pub data Lesson { recipe: RecipeId, earlier: RecipeBox, box: RecipeBox }

// What the last attempt changed. It's out of date as soon as the box changes again.
var last_lesson: Lesson? = none
pub live fresh_lesson: Lesson? = if @last_lesson?.box == kitchen.box { @last_lesson } else { none }

// Without an id, it's a new attempt.
pub fn save(id: AttemptId?, draft: AttemptDraft) {
  earlier = copy kitchen.box
  kitchen.save(it => it.put_attempt(id else AttemptId(it.new_id()), draft.finish()))
  @last_lesson = Lesson { recipe: draft.recipe, earlier, box: kitchen.box }
}
