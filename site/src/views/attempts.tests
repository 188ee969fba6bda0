import test_tabs { css }
import ./helpers { go_to_recipe, open_recipe, ranges }

with test_tabs

test "attempts are listed with the newest first, and with what each person said" {
  tab = open_recipe("Thịt kho trứng")
  expect tab.texts(css(".attempt .when")) == ["Oct 4, 2026", "Sep 13, 2026"]
  expect tab.texts(css(".trial .figure")) == ["170 g", "28 g", "700 g", "100 g", "54 g", "700 g"]
  expect tab.texts(css(".tasting"))[..2]
    == ["too much Dì Tư Mặn, tốn cơm lắm.", "too little Anh Minh"]
}

test "removing an attempt widens the range in every recipe, and that lasts" {
  tab = open_recipe("Thịt kho trứng")
  tab.click("Remove attempt 1")
  expect ranges(tab) == ["137–148 g", "over 28 g", "686–740 g"]
  tab.reload()
  go_to_recipe(tab, "Canh chua cá lóc")
  expect ranges(tab)[2] == "over 18.7 g"
}

test "a tasting whose line has lost its measure is kept, and counts again once it has one" {
  tab = open_recipe("Nước mắm pha")
  tab.click("Remove attempt 1")
  tab.click("Edit")
  tab.type("Measure, line 2", "")
  tab.click("Save recipe")
  tab.click("Undo")
  expect tab.texts(css(".tasting")) == ["just right Dì Tư Đó, vậy đó!"]
  expect ranges(tab)[0] == "134–148 g"
  tab.click("Edit")
  tab.type("How many, line 2", "½")
  tab.type("Measure, line 2", "chén xanh")
  tab.type("Ingredient, line 2", "đường")
  tab.click("Save recipe")
  expect ranges(tab)[0] == "137–148 g"
}

test "an attempt's Undo and a weighing's are on offer together, and each brings back its own" {
  tab = open_recipe("Thịt kho trứng")
  attempts = tab.texts(css(".attempt"))
  tab.click("Remove attempt 1")
  tab.click("Measures")
  tab.click("chén xanh")
  tab.click("Remove: weighing, 235 g")
  expect tab.texts(css(".subject h2")) == ["One chén xanh is 229–280 ml"]
  expect tab.count(css(".toast button", text: "Undo")) == 2

  // The newest offer comes first.
  tab.click(css(".toast:first-child button", text: "Undo"))
  expect tab.texts(css(".subject h2")) == ["One chén xanh is 229–247 ml"]
  expect tab.is_visible("The attempt was removed.")
  tab.click("Undo")
  go_to_recipe(tab, "Thịt kho trứng")
  expect tab.texts(css(".attempt")) == attempts
}
