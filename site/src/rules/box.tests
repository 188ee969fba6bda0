import ./fixtures { bowl, half_of_sauce, march, sauce_line, small_box, stew, sugar, tasted }

// The small box doesn't use this number.
const weighing_id = WeighingId(20)
const attempt_id = AttemptId(20)

test "a measure or an ingredient can go only once nothing uses it" {
  var box = small_box()
  box.put_weighing(weighing_id, Weighing { amount: half_of_sauce, date: march(1), grams: 120.0 })
  expect box.remove_ingredient(sugar) fails :in_use
  box.remove_recipe(stew)
  box.remove_ingredient(sugar)
  expect box.remove_measure(bowl) fails :in_use
  box.remove_weighing(weighing_id)
  box.remove_measure(bowl)
  expect box.measures.size == 0 and box.ingredients.size == 2
}

test "a line that was weighed can't be dropped from its recipe" {
  var box = small_box()
  box.put_attempt(attempt_id, tasted(sauce_line, 120.0, :right))
  recipe = copy box.recipes[stew]
  expect box.put_recipe(stew, Recipe { ..recipe, lines: recipe.lines[1..] }) fails :in_use
  box.put_recipe(stew, Recipe { ..recipe, lines: recipe.lines[..1] })
  expect box.times_weighed(sauce_line) == 1
}

test "a recipe takes its attempts with it, and gets no more" {
  var box = small_box()
  box.put_attempt(attempt_id, tasted(sauce_line, 120.0, :right))
  box.remove_recipe(stew)
  expect box.attempts.size == 0
  expect box.put_attempt(attempt_id, tasted(sauce_line, 120.0, :right)) fails :missing
}

test "any wording is saved and read back byte for byte" (words: Text) {
  var box = small_box()
  box.put_recipe(stew, Recipe {
    name: " Pho\u{31b}\u{309} ",
    lines: [entries.Line { id: sauce_line, words }],
    method: words,
  })

  expect json.try_decode<RecipeBox>(json.encode(box)) == box
}

test "a saved box that refers to something missing isn't read, and nor is other JSON" {
  saved = json.encode(small_box())
  expect json.try_decode<RecipeBox>(saved.replace(`"measure":1`, `"measure":99`)) is none
  expect json.try_decode<RecipeBox>(`{}`) is none
}
