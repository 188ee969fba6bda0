// Some forms hold an ingredient only by its name, which another tab may change meanwhile.
import json
import test_tabs { BrowserTab }
import ./rules/box { RecipeBox }
import ./rules/cards { Ingredient, IngredientId, Weighing }
import ./rules/fixtures { bowl, fish_sauce, half_of_sauce, march, small_box, sugar }
import ./views/helpers { open_box }

with test_tabs

// Each gives a card its name and its English one. Some hand a name on to the other card.
const histories: List<List<(IngredientId, Text, Text)>> = [
  [(fish_sauce, "mắm nhĩ", "fish sauce")],
  [(fish_sauce, "nước mắm", "first pressing")],
  [(sugar, "đường cát", "white sugar")],
  [(fish_sauce, "mắm nhĩ", ""), (sugar, "nước mắm", "fish sauce"), (fish_sauce, "đường", "")],
  [(sugar, "fish sauce", "")],
]

fn rename_elsewhere(tab: BrowserTab, history: [(IngredientId, Text, Text)]) {
  var box = small_box()
  for (id, name, english) in history {
    box.put_ingredient(id, Ingredient { ..box.ingredients[id], name, english })
    tab.store(:unsent, "recipe-box", json.encode(box))
  }
}

fn saved_box(tab: BrowserTab) -> RecipeBox {
  json.decode<RecipeBox>(tab.stored(:unsent, "recipe-box") else panic("it was stored"))
}

test "whatever another tab renames, each form saves the ingredient that was meant, and adds none" {
  set_time_limit(2m)
  (history, typed) = (each(histories), each("Nước mắm", "fish sauce"))
  tab = open_box(small_box())
  if each(true, false) {
    tab.visit("/measures/{bowl}")
    tab.click("Weigh it")
    tab.type("Filled with", typed)
    tab.type("How many", "1/2")
    tab.type("Weight", "140")
    tab.type("Weighed on", "2026-03-09")
    tab.type("How it was filled", "To the line.")
    rename_elsewhere(tab, history)
    tab.click("Save weighing")
    expect saved_box(tab).weighings.values()
      == [Weighing { amount: half_of_sauce, date: march(9), grams: 140.0, remark: "To the line." }]
  } else {
    tab.click("Write down a recipe")
    tab.type("Her name for it", "Cá kho")
    tab.type("Her words, line 1", "nửa chén xanh")
    tab.type("Ingredient, line 1", typed)
    tab.press("tab")
    rename_elsewhere(tab, history)
    expect not tab.screen().contains("The words have changed")
    tab.click("Save recipe")
    expect saved_box(tab).recipes.values()[1].amounts() == [half_of_sauce]
  }

  expect saved_box(tab).ingredients.keys() == small_box().ingredients.keys()
}
