// What the things in a box are called on the page.
import ./box { RecipeBox }
import ./entries { Amount }
import ./figures { grams_text, range_text, ranges_text }
import ./findings { Finding }
import ./notes { Subject }
import ./portion
import ./range { Range }
import ./scale { Batch, Scale }

pub fn subject_name(box: RecipeBox, subject: Subject) -> Text {
  measure = box.measures[subject.measure].name
  ingredient = box.ingredients[subject.ingredient else return measure]
  "{measure} {ingredient.name}"
}

pub fn subject_in_english(box: RecipeBox, subject: Subject) -> Text {
  measure = box.measures[subject.measure].in_english()
  ingredient = box.ingredients[subject.ingredient else return measure]
  "{measure} of {ingredient.in_english()}"
}

pub fn amount_name(box: RecipeBox, amount: Amount) -> Text {
  (measure, ingredient) = (box.measures[amount.measure], box.ingredients[amount.ingredient])
  "{portion.text(amount.portion)} {measure.name} {ingredient.name}"
}

// What one whole measure holds.
pub fn size_text(subject: Subject, ranges: [Range]) -> Text {
  ranges_text(ranges, Scale {}, unit_of(subject))
}

pub fn unit_of(subject: Subject) -> Text {
  if subject.ingredient is none { "ml" } else { "g" }
}

// What to try for a range. One that's too narrow to hold a weight is its own answer.
pub fn next_text(finding: Finding, range: Range, scale: Scale) -> Text {
  finding.suggestion(range, scale).map(grams_text) else range_text(range, scale)
}

// What to try for each range that doesn't lead.
pub fn other_weights_text(finding: Finding, scale: Scale) -> Text {
  "or {finding.trailing().map(range => next_text(finding, range, scale)).join(" or ")}"
}

pub fn batch_notice(batch: Batch) -> Text {
  "The grams are for a {batch.label} batch. Her words are still for a whole one."
}
