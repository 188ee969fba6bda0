// Some forms hold a measure or an ingredient only by its name, which another tab may change.
import json
import test_tabs { BrowserTab, css, open_tab }
import ../rules/box { RecipeBox }
import ../rules/entries { Ingredient, IngredientId, Weighing }
import ../rules/fixtures { bowl, fish_sauce, half_of_sauce, march, small_box, sugar }
import ../views/helpers { go_to_recipe, open_box, open_measure, open_recipe, ranges }
import ../views/line_helpers { hint_under, reword_eight_bowls }

with test_tabs

test "a recipe's form keeps to a measure that another tab renames" {
  (tab, other) = (open_recipe("Thịt kho trứng"), open_measure("muỗng canh"))
  tab.click("Edit")
  tab.type("In English", "Mine")
  other.click("Edit")
  other.type("Her name for it", "muỗng sành")
  other.click("Save measure")
  tab.click("Save recipe")
  expect other.texts(css(".uses strong")) == ["28–54 g", "18.7–36 g", "44–85 g"]
  expect tab.is_visible("Mine")
}

test "a measure that another tab renames is still pointed out, by its new name" {
  (tab, other) = (reword_eight_bowls("tám ly nước"), open_measure("chén"))
  other.click("Edit")
  other.type("Her name for it", "bát")
  other.click("Save measure")
  expect hint_under(tab) == "The words have changed, but Measure is still “bát”. Check it."
}

test "no rename in another tab changes what a line in an open form means" {
  set_time_limit(2m)

  // The last of these gives each entry the other's old name.
  renames: List<(Text, Text)> = each([("A", "x")], [("A", "x"), ("B", "A"), ("x", "B")])
  (first, second, is_measure) = each(("chén xanh", "lon sữa bò", true), ("nước", "gạo", false))
  (tab, other) = (open_recipe("Cháo gà"), open_tab("/"))
  tab.click("Edit")
  tab.click("Add a line")
  tab.type("Her words, line 6", "một chén xanh nước")
  for (from, to) in renames {
    name = from.replace("A", first).replace("B", second)
    other.click(if is_measure { "Measures" } else { "Ingredients" })
    if is_measure { other.click(name) }
    other.click(if is_measure { "Edit" } else { "Edit {name}" })
    other.type("Her name for it", to.replace("A", first).replace("B", second))
    other.press("enter")
  }

  tab.click("Save recipe")
  expect ranges(tab) == ["121–134 g", "1830–1974 g", "229–247 g"]
  expect tab.texts(css(".gloss"))[..2] == ["½ × the milk tin of rice", "8 × the blue bowl of water"]
}

test "a weighing keeps to a measure that another tab renames, and saves at the first press" {
  (tab, other) = (open_measure("lóng tay"), open_measure("lóng tay"))
  tab.click("Weigh it")
  tab.type("Filled with", "ginger")
  tab.type("Weight", "8")
  other.click("Edit")
  other.type("Her name for it", "đốt tay")
  other.click("Save measure")
  expect tab.texts(css("dialog h2")) == ["Weigh đốt tay"]
  expect tab.value("Filled with") == "ginger" and tab.value("Weight") == "8"
  tab.click("Save weighing")
  go_to_recipe(tab, "Cháo gà")
  expect ranges(tab) == ["121–134 g", "1830–1974 g", "6.8–9.2 g"]
}

test "a weighing follows an ingredient that another tab renames" {
  (tab, other) = (open_measure("lóng tay"), open_tab("/ingredients"))
  tab.click("Weigh it")
  tab.type("Filled with", "gừng")
  tab.type("Weight", "8")
  other.click("Edit gừng")
  other.type("Her name for it", "gừng già")
  other.click("Save ingredient")
  expect tab.value("Filled with") == "gừng già" and tab.value("Weight") == "8"
  tab.click("Save weighing")
  go_to_recipe(tab, "Cháo gà")
  expect ranges(tab) == ["121–134 g", "1830–1974 g", "6.8–9.2 g"]
  expect other.is_visible("Edit gừng già") and not other.is_visible("Edit gừng")
}

// Each gives an entry its name and its English one. Some hand a name on to the other entry.
const histories: List<List<(IngredientId, Text, Text)>> = [
  [(fish_sauce, "mắm nhĩ", "fish sauce")],
  [(fish_sauce, "nước mắm", "first pressing")],
  [(sugar, "đường cát", "white sugar")],
  [(fish_sauce, "mắm nhĩ", ""), (sugar, "nước mắm", "fish sauce"), (fish_sauce, "đường", "")],
  [(sugar, "fish sauce", "")],
]

fn rename_elsewhere(tab: BrowserTab, history: [(IngredientId, Text, Text)]) {
  var box = small_box()
  for (id, name, english) in history {
    box.put_ingredient(id, Ingredient { ..box.ingredients[id], name, english })
    tab.store(:unsent, "recipe-box", json.encode(box))
  }
}

fn saved_box(tab: BrowserTab) -> RecipeBox {
  json.decode<RecipeBox>(tab.stored(:unsent, "recipe-box") else panic("it was stored"))
}

test "whatever another tab renames, each form saves the ingredient that was meant, and adds none" {
  set_time_limit(2m)
  (history, typed) = (each(histories), each("Nước mắm", "fish sauce"))
  tab = open_box(small_box())
  if each(true, false) {
    tab.visit("/measures/{bowl}")
    tab.click("Weigh it")
    tab.type("Filled with", typed)
    tab.type("How many", "1/2")
    tab.type("Weight", "140")
    tab.type("Weighed on", "2026-03-09")
    tab.type("How it was filled", "To the line.")
    rename_elsewhere(tab, history)
    tab.click("Save weighing")
    expect saved_box(tab).weighings.values()
      == [Weighing { amount: half_of_sauce, date: march(9), grams: 140.0, remark: "To the line." }]
  } else {
    tab.click("Write down a recipe")
    tab.type("Her name for it", "Cá kho")
    tab.type("Her words, line 1", "nửa chén xanh")
    tab.type("Ingredient, line 1", typed)
    tab.press("tab")
    rename_elsewhere(tab, history)
    expect not tab.screen().contains("The words have changed")
    tab.click("Save recipe")
    expect saved_box(tab).recipes.values()[1].amounts() == [half_of_sauce]
  }

  expect saved_box(tab).ingredients.keys() == small_box().ingredients.keys()
}
