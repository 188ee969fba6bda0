// A small box with round numbers, which the rules' tests share.
import time { Date }
import ./box { RecipeBox }
import ./cards {
  Amount, Attempt, Ingredient, IngredientId, Line, LineId, Measure, MeasureId, Recipe, RecipeId,
  Tasting, Trial, Weighing, WeighingId,
}
import ./portion { Portion, whole }
import ./scale { Grams, Verdict }

pub const bowl = MeasureId(1)
pub const fish_sauce = IngredientId(2)
pub const sugar = IngredientId(3)
pub const herbs = IngredientId(4)
pub const stew = RecipeId(5)
pub const sauce_line = LineId(6)
pub const sugar_line = LineId(7)
pub const herb_line = LineId(8)

pub const half_of_sauce = Amount { portion: 60, measure: bowl, ingredient: fish_sauce }
pub const quarter_of_sugar = Amount { portion: 30, measure: bowl, ingredient: sugar }
pub const bowl_of_herbs = Amount { portion: 120, measure: bowl, ingredient: herbs }

pub fn small_box() -> RecipeBox {
  var box = RecipeBox()
  for _ in 1..=8 { _ = box.new_id() }
  box.put_measure(bowl, Measure { name: "chén xanh", english: "the blue bowl" })
  box.put_ingredient(fish_sauce, Ingredient {
    name: "nước mắm",
    english: "fish sauce",
    density: 120,
  })

  box.put_ingredient(sugar, Ingredient { name: "đường", english: "sugar", density: 80 })
  box.put_ingredient(herbs, Ingredient { name: "rau răm" })
  box.put_recipe(stew, Recipe {
    name: "Thịt kho",
    english: "Braised pork",
    method: "Để lửa riu riu.",
    lines: [
      Line { id: sauce_line, words: "nửa chén xanh nước mắm", amount: half_of_sauce },
      Line { id: sugar_line, words: "một góc chén đường", amount: quarter_of_sugar },
      Line { id: herb_line, words: "một chén rau răm", amount: bowl_of_herbs },
    ],
  })

  box
}

// A box with only this measure, which holds 240 g of water, and a recipe for each of `lines`.
pub fn water_box(measure: Measure, lines: [(Text, Portion)] = []) -> RecipeBox {
  var box = RecipeBox()
  one = Amount {
    portion: whole,
    measure: MeasureId(box.new_id()),
    ingredient: IngredientId(box.new_id()),
  }

  box.put_measure(one.measure, measure)
  box.put_ingredient(one.ingredient, Ingredient { name: "nước", english: "water", density: 100 })
  box.put_weighing(WeighingId(box.new_id()), Weighing { amount: one, date: march(1), grams: 240.0 })
  for (words, portion) in lines {
    line = Line { id: LineId(box.new_id()), words, amount: Amount { ..one, portion } }
    box.put_recipe(RecipeId(box.new_id()), Recipe { name: "Cháo", lines: [line] })
  }

  box
}

pub fn march(day: Int) -> Date { Date.of(2026, 3, day) else panic("March has no such day") }

pub fn tasted(line: LineId, grams: Grams, verdict: Verdict, day: Int = 1) -> Attempt {
  Attempt {
    recipe: stew,
    date: march(day),
    trials: [Trial { line, grams, tastings: [Tasting { taster: "Ba", verdict }] }],
  }
}
