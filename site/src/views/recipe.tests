import test_tabs { css, open_tab }
import ./helpers { cook, go_to_recipe, open_recipe, ranges, suggestions }

with test_tabs

// The bowl's floor is 108 g of sugar × 2 ÷ 0.85, less 10%, which is 228.7 ml. Its ceiling is 235 g
// of water plus 5%, which is 246.75 ml.
test "each line has her words, its range and a weight to try" {
  tab = open_recipe("Thịt kho trứng")
  expect tab.texts(css(".line .hers"))[..2]
    == ["một ký ba rọi, lựa miếng có da", "nửa chén xanh nước mắm"]
  expect tab.texts(css(".gloss"))[0] == "½ × the blue bowl of fish sauce"
  expect ranges(tab) == ["137–148 g", "28–54 g", "686–740 g"]
  expect suggestions(tab) == ["143 g", "41 g", "715 g"]
  expect tab.texts(css(".line .tag")) == ["Close", "Narrowing", "Close", "No notes yet"]
}

test "a recipe that was never cooked gets its ranges from the others" {
  tab = open_recipe("Bánh xèo")
  expect ranges(tab) == ["274–296 g", "229–247 g", "343–370 g", "198–242 g"]
}

test "a half batch halves the figures, and both sides of a disagreement" {
  tab = open_recipe("Canh chua cá lóc")
  expect ranges(tab) == ["36–44 g or 65–72 g", "over 48 g", "18.7–36 g", "99–121 g"]
  expect suggestions(tab) == ["40 g or 65 g", "60 g", "27 g", "110 g"]
  tab.click("½ ×")
  expect suggestions(tab) == ["20 g or 33 g", "30 g", "14 g", "55 g"]
}

// The spoon is between 10.98 and 21.18 ml, on a ruler of 30.
test "a line's gauge is drawn from its own range" {
  tab = open_recipe("Thịt kho trứng")
  expect tab.attribute(css(".line:nth-child(3) .band"), "style") == "left: 36.6%; right: 29.4%;"
  expect tab.attribute(css(".line:nth-child(3) .tried[data-tone=too_much]"), "style")
    == "left: 70.6%;"
}

// The two notes leave exactly 99 g of fish sauce in the ladle, which is 82.5 ml.
test "a range that has shrunk to a point still says what to try" {
  tab = open_recipe("Canh chua cá lóc")
  for grams in ["90", "110"] { cook(tab, "một vá nước mắm", grams, "Ba", "just right") }
  expect suggestions(tab)[1] == "99 g"
  go_to_recipe(tab, "Chè đậu xanh")
  tab.click("Edit")
  tab.type("How many, line 3", "1/8")
  tab.click("Save recipe")
  expect suggestions(tab)[2] == "about 10.3 g"
}

test "a recipe that has gone says so" {
  expect open_tab("/recipes/9999").is_visible("That recipe isn't in the box")
}
