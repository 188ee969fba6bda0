import test_tabs { css }
import ./helpers { add_tasting, cook, go_to_recipe, open_recipe, problem, ranges, suggestions }

with test_tabs

const sugar = "ba muỗng canh đường, thắng cho vàng"

test "a tasting narrows the spoon here, and for another ingredient in another recipe" {
  tab = open_recipe("Thịt kho trứng")
  cook(tab, sugar, "42", "Cậu Út", "too much")
  expect ranges(tab)[1] == "28–42 g" and suggestions(tab)[1] == "35 g"

  // Four spoons of lime juice weigh 4 ÷ 3 ÷ 0.85 times as much as three of sugar.
  go_to_recipe(tab, "Nước mắm pha")
  expect ranges(tab)[3] == "44–66 g"
}

test "entering an attempt and removing it leaves the screen as it was" {
  tab = open_recipe("Thịt kho trứng")
  before = tab.texts(css("main"))
  cook(tab, sugar, "90", "Ba", "just right")
  expect ranges(tab)[1] == "28–54 g or 81–99 g"
  tab.click(css(".attempt:has([data-tone=right]) button"))
  expect tab.texts(css("main")) == before
}

test "a double batch is suggested, and counted, at twice the weight" {
  tab = open_recipe("Thịt kho trứng")
  tab.click("2 ×")
  tab.click("Note an attempt")
  expect tab.value("Grams for {sugar}") == ""
  tab.type("Cooked on", "2026-12-25")
  tab.click("Use 82 g")
  add_tasting(tab, sugar, "Ba", "too little")
  tab.click("Save attempt")
  expect ranges(tab)[1] == "41–54 g"
  expect tab.texts(css(".attempt .when"))[0] == "Dec 25, 2026, 2 × batch"
  tab.click("the soup spoon")
  expect tab.texts(css(".note small")).last()
    == "3 muỗng canh đường in Thịt kho trứng, 2 × batch, Dec 25, 2026"
}

test "a form that's half filled says what it lacks, and keeps what's typed" {
  tab = open_recipe("Thịt kho trứng")
  tab.click("Note an attempt")
  tab.click("Save attempt")
  expect problem(tab) == "Enter at least one weight, or a few words on how it went."
  tab.click("too much: {sugar}")
  tab.click("Save attempt")
  expect problem(tab) == "Enter a weight for “{sugar}”, in grams, such as 1200 or 2.5."
  tab.type("Grams for {sugar}", "50")
  tab.click("Save attempt")
  expect problem(tab) == "Say who tasted “{sugar}”."
  tab.type("Who tasted it", "Ba")
  tab.click("Save attempt")
  expect ranges(tab)[1] == "28–50 g"
}

test "a weight that makes no sense isn't saved" {
  tab = open_recipe("Thịt kho trứng")
  tab.click("Note an attempt")
  tab.type("How did it go?", "Well")
  for typed in ["0", "-4", "lots", "50001"] {
    tab.type("Grams for {sugar}", typed)
    tab.click("Save attempt")
    expect problem(tab).starts_with("Enter a weight for")
  }
}

test "correcting an attempt replaces its notes" {
  tab = open_recipe("Thịt kho trứng")
  tab.click("Edit attempt 1")
  expect tab.value("Grams for {sugar}") == "54"
  tab.type("Grams for {sugar}", "45")
  tab.click(css(".trial-row:first-child .tasting-row:first-child button"))
  tab.click("Save attempt")
  expect ranges(tab)[1] == "28–45 g" and tab.count(css(".attempt")) == 2
  expect tab.texts(css(".tasting"))[2..] == ["too little Anh Minh", "too much Ba Ngọt như chè."]
}

test "leaving a form asks first, but only once something has been typed" {
  tab = open_recipe("Thịt kho trứng")
  tab.set_allowed(:dialogs, false)
  tab.click("Note an attempt")
  tab.click("Cancel")
  tab.click("Note an attempt")
  tab.type("Grams for {sugar}", "45")
  tab.click("Recipes")
  expect tab.value("Grams for {sugar}") == "45"
  tab.set_allowed(:dialogs, true)
  tab.click("Cancel")
  expect tab.count(css(".attempt")) == 2
}
