import ./fixtures { bowl, fish_sauce, small_box }

test "a name that's in the box is found in either language" {
  var box = small_box()
  expect ingredient_for(edit box, "Fish Sauce") == fish_sauce
  expect measure_for(edit box, "Chén xanh ") == bowl
  expect box == small_box()
}

test "a new name is kept as typed, with what can be guessed about it" {
  var box = RecipeBox()
  for name in ["Muối", "muỗi"] { _ = ingredient_for(edit box, name) }
  _ = measure_for(edit box, "cái ly đỏ")
  expect box.ingredients.values()
    == [Ingredient { name: "Muối", english: "salt", density: 120 }, Ingredient { name: "muỗi" }]
  expect box.measures.values() == [Measure { name: "cái ly đỏ", shape: :cup, color: :red }]
}
