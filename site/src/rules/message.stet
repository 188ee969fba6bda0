// A recipe as plain text, with its grams, for sending to someone's phone.
import ./advice { Advice }
import ./box { RecipeBox }
import ./cards { Amount, Line, Recipe }
import ./labels { batch_notice, next_text, other_weights_text }
import ./notes { scale_of }
import ./scale { Batch, Scale }

// `people` is none if it's for Everyone. `advice_for` gives the figures that the screen has.
pub fn message(
  box: RecipeBox,
  recipe: Recipe,
  batch: Batch,
  people: Text?,
  advice_for: fn(Amount) -> Advice,
) -> Text {
  var text = heading(recipe, batch, people)
  for i, line in recipe.lines {
    text.add(if i == 0 { "\n\n" } else { "\n" })
    text.add(line.words)
    if line.amount is some(amount) {
      text.add(what_to_try(advice_for(amount), scale_of(box, amount, batch)))
    }
  }

  if not recipe.method.is_blank() { text.add("\n\n{recipe.method}") }
  text
}

fn heading(recipe: Recipe, batch: Batch, people: Text?) -> Text {
  var text: Text = recipe.name
  if not recipe.english.is_blank() { text.add(" ({recipe.english})") }
  if batch != :full { text.add("\n{batch_notice(batch)}") }
  if people is some(names) { text.add("\nFor {names}.") }
  text
}

// All that follows her words in a row.
fn what_to_try(advice: Advice, scale: Scale) -> Text {
  finding = advice.finding
  leader = finding.leading() else return ""
  var remarks = List<Text>()
  if finding.is_disputed() {
    remarks.push("notes disagree: {other_weights_text(finding, scale)}")
  }

  if advice.basis == :others_disagree { remarks.push("others disagree") }
  if advice.basis == :fallback { remarks.push("everyone's notes") }

  weight = next_text(finding, leader, scale)
  if remarks.is_empty() { " – {weight}" } else { " – {weight} ({remarks.join("; ")})" }
}
