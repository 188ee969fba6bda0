// The page's state: the box, which is saved in the browser, and what follows from it.
import storage
import ./example { example_box }
import ./rules/cards { Amount }
import ./rules/findings { Finding, findings_in }
import ./rules/notes { Subject, subject_of }

const storage_key = "recipe-box"

// The area `:unsent` is the one that outlasts a crash of the browser.
live saved = storage.slot(storage_key, example_box(), area: :unsent)

pub live box = @saved.value
live findings = findings_in(@box)

pub fn finding_on(subject: Subject) -> Finding { @findings.get(subject) else Finding(subject, []) }
pub fn finding_for(amount: Amount) -> Finding { finding_on(subject_of(@box, amount)) }
