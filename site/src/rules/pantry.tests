import unicode
import ./fixtures { bowl, fish_sauce, small_box }

test "a name that's in the box is found in either language" {
  var box = small_box()
  expect ingredient_for(edit box, "Fish Sauce") == fish_sauce
  expect measure_for(edit box, "Chén xanh ") == bowl
  expect box == small_box()
}

test "a new name is kept as typed, with what can be guessed about it" {
  var box = RecipeBox()
  for name in ["Muối", "muỗi"] { _ = ingredient_for(edit box, name) }
  _ = measure_for(edit box, "cái ly đỏ")
  expect box.ingredients.values()
    == [Ingredient { name: "Muối", english: "salt", density: 120 }, Ingredient { name: "muỗi" }]
  expect box.measures.values() == [Measure { name: "cái ly đỏ", shape: :cup, color: :red }]
}

// With their accents off, these are only two words.
const lookalikes: List<Text> = ["to", "tô", "tộ", "tố", "tơ", "tò", "dia", "đĩa", "dĩa"]

type Lookalike = Int where 0 <= it < lookalikes.size

test "two names share an entry just when they have the same accents, however those were typed" (
  typed: List<(Lookalike, Bool)>,
) {
  var box = RecipeBox()
  var found = List<(Lookalike, MeasureId, IngredientId)>()
  for (at, is_respelled) in typed {
    name = if is_respelled {
      unicode.nfd(unicode.upper(lookalikes[at]))
    } else {
      copy lookalikes[at]
    }

    (measure, ingredient) = (measure_for(edit box, name), ingredient_for(edit box, name))
    for (earlier, its_measure, its_ingredient) in found {
      expect (its_measure == measure) == (earlier == at)
      expect (its_ingredient == ingredient) == (earlier == at)
    }

    found.push((at, measure, ingredient))
  }
}
