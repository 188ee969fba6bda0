// The page's state: the box, which is saved in the browser, and what follows from it.
import json
import locale
import storage
import time { Date }
import widgets/toasts
import ./example { example_box }
import ./rules/advice { Advice, advice_on, findings_for }
import ./rules/attempt_draft { AttemptDraft }
import ./rules/box { RecipeBox, Refusal }
import ./rules/cards {
  Amount, AttemptId, Ingredient, IngredientId, Measure, MeasureId, RecipeId, Source, WeighingId,
}
import ./rules/diners { Diners, people }
import ./rules/findings { Finding, findings_in }
import ./rules/notes { Subject, subject_of }
import ./rules/pantry
import ./rules/problem { Problem }
import ./rules/recipe_draft { RecipeDraft }
import ./rules/weighing_draft { WeighingDraft }

const storage_key = "recipe-box"

// Before the slot saves over a text that it can't read, it copies it to a key that starts this way.
const unread_prefix = "{storage_key}.unread"

// The area `:unsent` is the one that outlasts a crash of the browser.
live saved = storage.slot(storage_key, example_box(), area: :unsent)

pub live box = @saved.value
pub live has_save_failed = @saved.has_failed

live findings = findings_in(@box)
pub live disputes = @findings.values().filter(finding => finding.is_disputed())
pub live notes_set_aside = @findings.values().flat_map(finding => finding.set_aside)

// The choice has a slot of its own, which keeps it out of the box and its backups.
live saved_diners = storage.slot("cooking-for", Diners {}, area: :unsent)

pub live diners = @saved_diners.value
live their_findings = findings_for(@box, @diners)

pub live people_listed = alphabetical(people(@box, @diners))

pub live cooking_for: Text = if @diners.is_everyone() {
  "Everyone"
} else {
  locale.list(@people_listed.filter(name => @diners.has(name)))
}

fn alphabetical(take names: List<Text>) -> List<Text> {
  locale.sort_by(edit names, name => name)
  names
}

pub fn choose(name: Str, is_eating: Bool) { @saved_diners.change(it => it.choose(name, is_eating)) }
pub fn choose_everyone() { @saved_diners.set(Diners {}) }

// It has the box from before and after, since what changed depends on who's being cooked for.
pub data Lesson { recipe: RecipeId, earlier: RecipeBox, box: RecipeBox }

// What the last attempt changed. It's out of date as soon as the box changes again.
var last_lesson: Lesson? = none
pub live fresh_lesson: Lesson? = if @last_lesson?.box == @box { @last_lesson } else { none }

pub fn finding_on(subject: Subject) -> Finding { @findings.get(subject) else Finding(subject, []) }

pub fn advice_for(amount: Amount) -> Advice {
  advice_on(subject_of(@box, amount), @diners, @findings, @their_findings)
}

// Makes all of a change or none of it, and fails with a problem for the form to show.
fn save<R: Owned>(make_change: pure fn(edit RecipeBox) -> R fails Refusal | Problem) -> R
    fails Problem {
  @saved.change(it => make_change(edit it)) catch Refusal(refusal) {
    fail Problem { message: explain(refusal) }
  }
}

// The same, for a button that has no form to show a problem in.
fn change(make_change: pure fn(edit RecipeBox) fails Refusal) -> ignorable Bool {
  save(it => make_change(edit it)) catch problem {
    toasts.show(problem.message, kind: :error)
    return false
  }

  true
}

// The screens only offer what's allowed, so a refusal means that the box has changed meanwhile,
// perhaps in another tab.
table explain(refusal: Refusal) -> Str {
  :missing  => "That couldn't be saved, because something that it needs has been removed."
  :in_use   => "That couldn't be done, because a recipe or a note still needs it."
  :replaced => "That couldn't be undone, because the box has been replaced in another tab."
}

pub action remove_attempt(id: AttemptId) {
  overlap if running

  attempt = copy (@box.attempts.get(id) else return)
  edition = copy @box.edition
  change(it => it.remove_attempt(id))
  if await toasts.show_with_button("The attempt was removed.", "Undo") {
    change(it => it.restore_attempt(edition, id, attempt))
  }
}

// Without an id, it's a new attempt.
pub fn save_attempt(id: AttemptId?, draft: AttemptDraft) {
  earlier = copy @box
  save(it => it.put_attempt(id else AttemptId(it.new_id()), draft.finish()))
  @last_lesson = Lesson { recipe: draft.recipe, earlier, box: @box }
}

pub fn today() -> Date { locale.local_date(Clock.now()) else time.date(Clock.now()) }

pub fn count_again(source: Source) { change(it => it.set_aside(source, false)) }

pub fn set_aside(source: Source) {
  if change(it => it.set_aside(source, true)) {
    toasts.show(
      "The note was set aside. It's kept under Disagreements, where you can count it again."
    )
  }
}

pub fn save_weighing(draft: WeighingDraft) { save(it => draft.save_in(edit it)) }

pub action remove_weighing(id: WeighingId) {
  overlap if running

  weighing = copy (@box.weighings.get(id) else return)
  edition = copy @box.edition
  change(it => it.remove_weighing(id))
  if await toasts.show_with_button("The weighing was removed.", "Undo") {
    change(it => it.restore_weighing(edition, id, weighing))
  }
}

pub fn save_measure(id: MeasureId?, measure: Measure) {
  save(it => pantry.save_measure(edit it, id, measure))
}

pub fn remove_measure(id: MeasureId) -> Bool { change(it => it.remove_measure(id)) }

pub fn save_ingredient(id: IngredientId?, ingredient: Ingredient) {
  save(it => pantry.save_ingredient(edit it, id, ingredient))
}

pub fn remove_ingredient(id: IngredientId) -> Bool { change(it => it.remove_ingredient(id)) }

pub fn save_recipe(id: RecipeId?, draft: RecipeDraft) -> RecipeId {
  save(it => draft.save_in(edit it, id))
}

pub fn remove_recipe(id: RecipeId) { change(it => it.remove_recipe(id)) }

pub fn backup_text() -> Text { json.encode(@box) }

pub fn replace_box(other: RecipeBox) {
  // An Undo that's still on offer belongs to the old box.
  remove_attempt.stop()
  remove_weighing.stop()
  @saved.change(it => it.replace_with(other))
  choose_everyone()
}

// The text of each saved box that couldn't be read, and hasn't been discarded.
pub var unreadable_boxes = Set<Text>()
live other_tabs = storage.watch(storage_key, on.outside_change: find_unreadable())

task follow_slot {
  restart on @saved.is_unreadable

  find_unreadable()
}

fn find_unreadable() {
  @unreadable_boxes = Set.of(unreadable_keys().filter_map(key => Storage.get(:unsent, key)))
}

fn unreadable_keys() -> List<Text> {
  var keys = Storage.keys(:unsent).filter(key => key.starts_with(unread_prefix))

  // The slot may not have heard yet that another tab has saved a good box over the text.
  if @saved.is_unreadable
      and Storage.get(:unsent, storage_key) is some(text)
      and json.try_decode<RecipeBox>(text) is none {
    keys.push(storage_key)
  }

  keys
}

pub fn discard_unreadable(text: Str) {
  shown = copy @box
  for key in unreadable_keys() {
    if Storage.get(:unsent, key) != text { continue }
    if not Storage.set(:unsent, key, none) {
      toasts.show("This browser wouldn't discard it.", kind: :error)
    } else if key == storage_key {
      // The box that's showing isn't saved, and may have changes that there was no room for.
      @saved.set(shown)
    }
  }

  find_unreadable()
}
