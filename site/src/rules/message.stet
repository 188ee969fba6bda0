// A recipe as plain text, with its grams, for sending to someone's phone.
import ./advice { Advice }
import ./box { RecipeBox }
import ./entries { Amount, Line, Recipe }
import ./labels { batch_notice, next_text, other_weights_text }
import ./notes { scale_of }
import ./scale { Batch, Scale }

// `people` is none if it's for Everyone. `advice_for` gives the figures that the screen has.
pub fn message(
  box: RecipeBox,
  recipe: Recipe,
  batch: Batch,
  people: Text?,
  advice_for: fn(Amount) -> Advice,
) -> Text {
  // It's the three parts and nothing else, with a row for each line and her method byte for byte.
  spec rows = recipe.lines.map(line => row(box, line, batch, advice_for))
  spec second = if rows.is_empty() { "" } else { "\n\n{rows.join("\n")}" }
  spec third = if recipe.method.is_blank() { "" } else { "\n\n{recipe.method}" }
  claim result == "{heading(recipe, batch, people)}{second}{third}"

  var text = heading(recipe, batch, people)
  if not recipe.lines.is_empty() {
    text.add("\n\n{recipe.lines.map(line => row(box, line, batch, advice_for)).join("\n")}")
  }

  if not recipe.method.is_blank() { text.add("\n\n{recipe.method}") }
  text
}

fn heading(recipe: Recipe, batch: Batch, people: Text?) -> Text {
  claim result.starts_with(recipe.name)
  claim if not recipe.english.is_blank() { result.starts_with("{recipe.name} ({recipe.english})") }

  // Nobody is left to take the grams for a whole batch's, or for everyone's, when they aren't.
  claim if batch != :full { result.contains("\n{batch_notice(batch)}") }
  claim if people is some(names) { result.ends_with("\nFor {names}.") }

  var text: Text = recipe.name
  if not recipe.english.is_blank() { text.add(" ({recipe.english})") }
  if batch != :full { text.add("\n{batch_notice(batch)}") }
  if people is some(names) { text.add("\nFor {names}.") }
  text
}

fn row(box: RecipeBox, line: Line, batch: Batch, advice_for: fn(Amount) -> Advice) -> Text {
  claim result.starts_with(line.words)
  claim if line.amount is some(amount) {
    result == "{line.words}{what_to_try(advice_for(amount), scale_of(box, amount, batch))}"
  } else {
    result == line.words
  }

  amount = line.amount else return line.words
  "{line.words}{what_to_try(advice_for(amount), scale_of(box, amount, batch))}"
}

// All that follows her words in a row.
fn what_to_try(advice: Advice, scale: Scale) -> Text {
  claim result.is_empty() == advice.finding.notes.is_empty()

  // It's the leading weight, and a remark has no weights but the other sides'.
  claim if advice.finding.leading() is some(leader) {
    weight = next_text(advice.finding, leader, scale)
    others = other_weights_text(advice.finding, scale)
    result == match (advice.finding.is_disputed(), advice.basis) {
      (false, :fallback) => " – {weight} (everyone's notes)"
      (false, :others_disagree) => " – {weight} (others disagree)"
      (false, _) => " – {weight}"
      (true, :fallback) => " – {weight} (notes disagree: {others}; everyone's notes)"
      (true, :others_disagree) => " – {weight} (notes disagree: {others}; others disagree)"
      (true, _) => " – {weight} (notes disagree: {others})"
    }
  }

  finding = advice.finding
  leader = finding.leading() else return ""
  var remarks = List<Text>()
  if finding.is_disputed() {
    remarks.push("notes disagree: {other_weights_text(finding, scale)}")
  }

  if advice.basis == :others_disagree { remarks.push("others disagree") }
  if advice.basis == :fallback { remarks.push("everyone's notes") }

  prove remarks.size <= 2
  prove if remarks.size == 1 { remarks.join("; ") == remarks[0] }
  prove if remarks.size == 2 { remarks.join("; ") == "{remarks[0]}; {remarks[1]}" }

  weight = next_text(finding, leader, scale)
  if remarks.is_empty() { " – {weight}" } else { " – {weight} ({remarks.join("; ")})" }
}
