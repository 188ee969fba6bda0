// What an attempt changed, for telling the cook once it's saved.
import ./box { RecipeBox }
import ./cards { LineId, RecipeId }
import ./findings { Findings, findings_in }
import ./notes { depends_on, scale_of, subject_of }
import ./wording { readings_text }

// `before` and `after` are the line's range, in words. `also_in` names the other recipes that
// changed with it.
pub data Shift {
  key line: LineId,
  words: Text,
  before: Text,
  after: Text,
  is_disputed: Bool,
  also_in: List<Text>,
}

pub fn shifts_since(earlier: Findings, box: RecipeBox, id: RecipeId) -> List<Shift> {
  now = findings_in(box)
  var shifts = List<Shift>()
  for line in box.recipes[id].lines {
    amount = line.amount else continue
    (subject, scale) = (subject_of(box, amount), scale_of(box, amount))
    before = earlier.get(subject)?.readings else []
    after = now.get(subject)?.readings else []
    if before == after { continue }

    others = box.recipes.keys().filter(it => it != id and depends_on(box, box.recipes[it], subject))
    shifts.push(Shift {
      line: line.id,
      words: line.words,
      before: if before.is_empty() { "unknown" } else { readings_text(before, scale) },
      after: if after.is_empty() { "unknown" } else { readings_text(after, scale) },
      is_disputed: after.size > 1,
      also_in: others.map(it => box.recipes[it].name),
    })
  }

  shifts
}
