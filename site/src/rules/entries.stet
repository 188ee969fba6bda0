// The entries that go in the box: measures, ingredients, recipes, attempts and weighings. Every
// text here is kept just as it was typed.
import time { Date }
import ./portion { Portion }
import ./scale { Batch, Density, Grams, Leeway, Verdict }

pub type MeasureId = distinct Int
pub type IngredientId = distinct Int
pub type RecipeId = distinct Int
pub type LineId = distinct Int
pub type AttemptId = distinct Int
pub type WeighingId = distinct Int

// Nobody fills a measure the same way twice, so a weighing is trusted to within `leeway` percent.
pub table Shape | label: Str | leeway: Leeway {
  bowl          | "Bowl"     | 5
  cup           | "Cup"      | 5
  tin           | "Tin"      | 5
  spoon         | "Spoon"    | 5
  ladle         | "Ladle"    | 5
  handful       | "Handful"  | 15
  pinch         | "Pinch"    | 15
  piece         | "Piece"    | 15
}

pub table Color | label: Str | paint: Literal {
  blue          | "Blue"     | "#2f5fb3"
  green         | "Green"    | "#4c8a63"
  red           | "Red"      | "#bd4636"
  yellow        | "Yellow"   | "#cf9a24"
  brown         | "Brown"    | "#96643c"
  steel         | "Steel"    | "#7b8794"
}

// `name` is what Mother called it, and `english` may be empty.
pub data Measure {
  name: Text,
  english: Text = "",
  shape: Shape = :bowl,
  color: Color = :blue,
  story: Text = "",
}

// With a density, an ingredient's notes say how much room a measure has, and so help all the
// others.
pub data Ingredient { name: Text, english: Text = "", density: Density? = none }

pub fn Measure.in_english(self) -> Text {
  if @english.is_blank() { @name } else { @english }
}

pub fn Ingredient.in_english(self) -> Text {
  if @english.is_blank() { @name } else { @english }
}

pub data Amount { portion: Portion, measure: MeasureId, ingredient: IngredientId }

// A line such as "six duck eggs" has nothing to narrow, and so has no amount.
pub data Line { key id: LineId, words: Text, amount: Amount? = none }

pub data Recipe { name: Text, english: Text = "", lines: List<Line> = [], method: Text = "" }

pub fn Recipe.has_line(self, id: LineId) -> Bool { @lines.any(line => line.id == id) }
pub fn Recipe.line(self, id: LineId) -> read Line? { @lines.first_where(line => line.id == id) }
pub fn Recipe.amounts(self) -> List<Amount> { @lines.filter_map(line => line.amount) }

pub data Tasting { taster: Text, verdict: Verdict, remark: Text = "", is_set_aside: Bool = false }

// What was weighed out for one line of a recipe, and what people made of it.
pub data Trial { line: LineId, grams: Grams, tastings: List<Tasting> = [] }

pub data Attempt {
  recipe: RecipeId,
  date: Date,
  batch: Batch = :full,
  trials: List<Trial> = [],
  remark: Text = "",
}

pub fn Attempt.fits(self, recipe: Recipe) -> Bool {
  @trials.all(trial => recipe.has_line(trial.line))
}

// The measure itself was filled, and what it held was put on the scales.
pub data Weighing {
  amount: Amount,
  date: Date,
  grams: Grams,
  remark: Text = "",
  is_set_aside: Bool = false,
}

// Where a note is written in the box.
pub type Source = weighing(WeighingId) | tasting(attempt: AttemptId, line: LineId, position: Size)

// Notes that were entered later have higher numbers.
pub fn Source.number(self) -> Int {
  match self {
    :weighing(id) => Int(id)
    :tasting(id, _, _) => Int(id)
  }
}
