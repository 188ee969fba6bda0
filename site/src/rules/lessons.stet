// "What that attempt taught us" has a lesson for each line whose range the attempt changed.
import ./advice { Advice, advice_on, findings_for }
import ./box { RecipeBox }
import ./diners { Diners }
import ./entries { Amount, LineId, RecipeId }
import ./figures { ranges_text }
import ./findings { findings_in }
import ./notes { depends_on, scale_of, subject_of }
import ./scale { Scale }

// `before` and `after` are the line's range, in words. `also_in` names the other recipes that
// changed with it.
pub data Lesson {
  key line: LineId,
  words: Text,
  before: Text,
  after: Text,
  is_disputed: Bool,
  also_in: List<Text>,
}

// `advice_now` gives the figures that the page already has for `box`, which can be slow to work
// out.
pub fn lessons_since(
  earlier: RecipeBox,
  box: RecipeBox,
  id: RecipeId,
  diners: Diners,
  advice_now: fn(Amount) -> Advice,
) -> List<Lesson> {
  (everyones_then, theirs_then) = (findings_in(earlier), findings_for(earlier, diners))
  var lessons = List<Lesson>()
  for line in box.recipes[id].lines {
    amount = line.amount else continue
    (subject, scale) = (subject_of(box, amount), scale_of(box, amount))
    before = advice_on(subject, diners, everyones_then, theirs_then)
    after = advice_now(amount)
    if before.finding.ranges == after.finding.ranges { continue }

    others = box.recipes.keys().filter(it => it != id and depends_on(box, box.recipes[it], subject))
    lessons.push(Lesson {
      line: line.id,
      words: line.words,
      before: in_words(before, scale),
      after: in_words(after, scale),
      is_disputed: after.finding.is_disputed(),
      also_in: others.map(it => box.recipes[it].name),
    })
  }

  lessons
}

fn in_words(advice: Advice, scale: Scale) -> Text {
  if advice.finding.ranges.is_empty() { return "unknown" }
  ranges = ranges_text(advice.finding.ranges, scale)
  if advice.basis == :fallback { "{ranges} by everyone's notes" } else { ranges }
}
