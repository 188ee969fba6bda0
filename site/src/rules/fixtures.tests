// A small box with round numbers, which the rules' tests share.
import time { Date }
import ./box { RecipeBox }
import ./entries {
  Amount, Attempt, AttemptId, Ingredient, IngredientId, Line, LineId, Measure, MeasureId, Recipe,
  RecipeId, Tasting, Trial, Weighing, WeighingId,
}
import ./portion { Portion, whole }
import ./scale { Grams, Verdict }

// The ids in `small_box`.
pub const bowl = MeasureId(1)
pub const fish_sauce = IngredientId(2)
pub const sugar = IngredientId(3)
pub const herbs = IngredientId(4)
pub const stew = RecipeId(5)
pub const sauce_line = LineId(6)
pub const sugar_line = LineId(7)
pub const herb_line = LineId(8)

pub const half_of_sauce = Amount { portion: 60, measure: bowl, ingredient: fish_sauce }
pub const quarter_of_sugar = Amount { portion: 30, measure: bowl, ingredient: sugar }
pub const bowl_of_herbs = Amount { portion: 120, measure: bowl, ingredient: herbs }

pub fn small_box() -> RecipeBox {
  var box = RecipeBox()
  for _ in 1..=8 { _ = box.new_id() }
  box.put_measure(bowl, Measure { name: "chén xanh", english: "the blue bowl" })
  box.put_ingredient(fish_sauce, Ingredient {
    name: "nước mắm",
    english: "fish sauce",
    density: 120,
  })

  box.put_ingredient(sugar, Ingredient { name: "đường", english: "sugar", density: 80 })
  box.put_ingredient(herbs, Ingredient { name: "rau răm" })
  box.put_recipe(stew, Recipe {
    name: "Thịt kho",
    english: "Braised pork",
    method: "Để lửa riu riu.",
    lines: [
      Line { id: sauce_line, words: "nửa chén xanh nước mắm", amount: half_of_sauce },
      Line { id: sugar_line, words: "một góc chén đường", amount: quarter_of_sugar },
      Line { id: herb_line, words: "một chén rau răm", amount: bowl_of_herbs },
    ],
  })

  box
}

// A box with only this measure, which holds 240 g of water, and a recipe for each of `lines`.
pub fn water_box(measure: Measure, lines: [(Text, Portion)] = []) -> RecipeBox {
  var box = RecipeBox()
  one = Amount {
    portion: whole,
    measure: MeasureId(box.new_id()),
    ingredient: IngredientId(box.new_id()),
  }

  box.put_measure(one.measure, measure)
  box.put_ingredient(one.ingredient, Ingredient { name: "nước", english: "water", density: 100 })
  box.put_weighing(WeighingId(box.new_id()), Weighing { amount: one, date: march(1), grams: 240.0 })
  for (words, portion) in lines {
    line = Line { id: LineId(box.new_id()), words, amount: Amount { ..one, portion } }
    box.put_recipe(RecipeId(box.new_id()), Recipe { name: "Cháo", lines: [line] })
  }

  box
}

pub fn march(day: Int) -> Date { Date.of(2026, 3, day) else panic("March has no such day") }

pub fn tasted(line: LineId, grams: Grams, verdict: Verdict, day: Int = 1) -> Attempt {
  Attempt {
    recipe: stew,
    date: march(day),
    trials: [Trial { line, grams, tastings: [Tasting { taster: "Ba", verdict }] }],
  }
}

// The ids in `family_box`.
pub const chen = MeasureId(1)
pub const nam = MeasureId(2)
const water = IngredientId(3)
const me = IngredientId(4)
const duong = IngredientId(5)
pub const canh = RecipeId(6)
pub const water_line = LineId(7)
const me_line = LineId(8)
pub const che = RecipeId(9)
const duong_line = LineId(10)

// Ba and Minh like 200 g of water in the Canh, and Dì Tư likes 260 g. Only she has tasted its "me".
pub fn family_box() -> RecipeBox {
  var box = RecipeBox()
  for _ in 1..=10 { _ = box.new_id() }
  box.put_measure(chen, Measure { name: "chén" })
  box.put_measure(nam, Measure { name: "nắm", shape: :handful })
  box.put_ingredient(water, Ingredient { name: "nước", density: 100 })
  box.put_ingredient(me, Ingredient { name: "me" })
  box.put_ingredient(duong, Ingredient { name: "đường", density: 85 })
  box.put_recipe(canh, Recipe {
    name: "Canh",
    lines: [
      Line {
        id: water_line,
        words: "một chén nước",
        amount: Amount { portion: whole, measure: chen, ingredient: water },
      },
      Line {
        id: me_line,
        words: "một nắm me",
        amount: Amount { portion: whole, measure: nam, ingredient: me },
      },
    ],
  })

  two_bowls = Amount { portion: 2 * whole, measure: chen, ingredient: duong }
  box.put_recipe(che, Recipe {
    name: "Chè",
    lines: [Line { id: duong_line, words: "hai chén đường", amount: two_bowls }],
  })

  first = trial(water_line, 200.0, [("Ba", :right), ("Minh", :right), ("Dì Tư", :too_little)])
  second = trial(water_line, 260.0, [("Dì Tư", :right), ("Ba", :too_much)])
  sour = trial(me_line, 40.0, [("Dì Tư", :right)])
  box.put_attempt(AttemptId(box.new_id()), Attempt {
    recipe: canh,
    date: march(1),
    trials: [first],
  })

  box.put_attempt(AttemptId(box.new_id()), Attempt {
    recipe: canh,
    date: march(2),
    trials: [second, sour],
  })

  box
}

pub fn trial(line: LineId, grams: Grams, said: [(Text, Verdict)]) -> Trial {
  Trial { line, grams, tastings: said.map(((taster, verdict)) => Tasting { taster, verdict }) }
}
