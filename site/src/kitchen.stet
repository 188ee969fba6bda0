// The page's state: the box, which is saved in the browser, and what follows from it.
import locale
import storage
import time { Date }
import widgets/toasts
import ./example { example_box }
import ./rules/box { RecipeBox, Refusal }
import ./rules/cards { Amount, Attempt, AttemptId, Source }
import ./rules/findings { Finding, findings_in }
import ./rules/notes { Subject, subject_of }

const storage_key = "recipe-box"

// The area `:unsent` is the one that outlasts a crash of the browser.
live saved = storage.slot(storage_key, example_box(), area: :unsent)

pub live box = @saved.value
live findings = findings_in(@box)
pub live disputes = @findings.values().filter(finding => finding.is_disputed())
pub live notes_set_aside = @findings.values().flat_map(finding => finding.set_aside)

pub fn finding_on(subject: Subject) -> Finding { @findings.get(subject) else Finding(subject, []) }
pub fn finding_for(amount: Amount) -> Finding { finding_on(subject_of(@box, amount)) }

// Returns false if the box refused, once the person has been told why. The screens only offer
// what's allowed, so a refusal means that something was changed meanwhile, perhaps in another tab.
fn change(make_change: pure fn(edit RecipeBox) fails Refusal) -> ignorable Bool {
  @saved.change(it => make_change(edit it)) catch refusal {
    toasts.show(explain(refusal), kind: :error)
    return false
  }

  true
}

table explain(refusal: Refusal) -> Str {
  :missing => "That couldn't be saved, because something that it needs has been removed."
  :in_use  => "That couldn't be done, because a recipe or a note still needs it."
}

pub action remove_attempt(id: AttemptId) {
  overlap if running

  attempt = copy (@box.attempts.get(id) else return)
  change(it => it.remove_attempt(id))
  if await toasts.show_with_button("The attempt was removed.", "Undo") {
    change(it => it.put_attempt(id, attempt))
  }
}

// Without an id, it's a new attempt.
pub fn save_attempt(id: AttemptId?, attempt: Attempt) -> Bool {
  change(it => it.put_attempt(id else AttemptId(it.new_id()), attempt))
}

pub fn today() -> Date { locale.local_date(Clock.now()) else time.date(Clock.now()) }

pub fn count_again(source: Source) { change(it => it.set_aside(source, false)) }

pub fn set_aside(source: Source) {
  if change(it => it.set_aside(source, true)) {
    toasts.show(
      "The note was set aside. It's kept under Disagreements, where you can count it again."
    )
  }
}
