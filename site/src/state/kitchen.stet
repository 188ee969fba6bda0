// The box, which is saved in the browser, what its notes say, and the ordinary changes to it.
import locale
import storage
import time { Date }
import widgets/toasts
import ../example { example_box }
import ../rules/box { RecipeBox, Refusal }
import ../rules/entries { Ingredient, IngredientId, Measure, MeasureId, RecipeId, Source }
import ../rules/findings { Finding, findings_in }
import ../rules/notes { Subject }
import ../rules/pantry
import ../rules/problem { Problem }
import ../rules/recipe_draft { RecipeDraft }
import ../rules/weighing_draft { WeighingDraft }

internal const storage_key = "recipe-box"

// The area `:unsent` is the one that outlasts a crash of the browser.
internal live saved = storage.slot(storage_key, example_box(), area: :unsent)

pub live box = @saved.value
pub live has_save_failed = @saved.has_failed

internal live findings = findings_in(@box)
pub live disputes = @findings.values().filter(finding => finding.is_disputed())
pub live notes_set_aside = @findings.values().flat_map(finding => finding.set_aside)

pub fn finding_on(subject: Subject) -> Finding { @findings.get(subject) else Finding(subject, []) }

pub fn today() -> Date { locale.local_date(Clock.now()) else time.date(Clock.now()) }

// Makes all of a change or none of it, and fails with a problem for the form to show.
internal fn save<R: Owned>(make_change: pure fn(edit RecipeBox) -> R fails Refusal | Problem) -> R
    fails Problem {
  @saved.change(it => make_change(edit it)) catch Refusal(refusal) {
    fail Problem { message: explain(refusal) }
  }
}

// The same, for a button that has no form to show a problem in.
internal fn change(make_change: pure fn(edit RecipeBox) fails Refusal) -> ignorable Bool {
  save(it => make_change(edit it)) catch problem {
    toasts.show(problem.message, kind: :error)
    return false
  }

  true
}

// The screens only offer what's allowed, so a refusal means that the box has changed meanwhile,
// perhaps in another tab.
table explain(refusal: Refusal) -> Str {
  :missing  => "That couldn't be saved, because something that it needs has been removed."
  :in_use   => "That couldn't be done, because a recipe or a note still needs it."
  :replaced => "That couldn't be undone, because the box has been replaced in another tab."
}

pub fn save_recipe(id: RecipeId?, draft: RecipeDraft) -> RecipeId {
  save(it => draft.save_in(edit it, id))
}

pub fn remove_recipe(id: RecipeId) { change(it => it.remove_recipe(id)) }

pub fn save_measure(id: MeasureId?, measure: Measure) {
  save(it => pantry.save_measure(edit it, id, measure))
}

pub fn remove_measure(id: MeasureId) -> Bool { change(it => it.remove_measure(id)) }

pub fn save_ingredient(id: IngredientId?, ingredient: Ingredient) {
  save(it => pantry.save_ingredient(edit it, id, ingredient))
}

pub fn remove_ingredient(id: IngredientId) -> Bool { change(it => it.remove_ingredient(id)) }

pub fn save_weighing(draft: WeighingDraft) { save(it => draft.save_in(edit it)) }

pub fn set_aside(source: Source) {
  if change(it => it.set_aside(source, true)) {
    toasts.show(
      "The note was set aside. It's kept under Disagreements, where you can count it again."
    )
  }
}

pub fn count_again(source: Source) { change(it => it.set_aside(source, false)) }
