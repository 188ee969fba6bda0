import test_tabs { css, open_tab }
import ./helpers { add_tasting, cook, go_to_recipe, open_recipe, ranges, small_print, suggestions }

with test_tabs

// The bowl's floor is 108 g of sugar × 2 ÷ 0.85, less 10%, which is 228.7 ml. Its ceiling is 235 g
// of water plus 5%, which is 246.75 ml.
test "each line has her words, its range and a weight to try" {
  tab = open_recipe("Thịt kho trứng")
  expect tab.texts(css(".line .hers"))[..2]
    == ["một ký ba rọi, lựa miếng có da", "nửa chén xanh nước mắm"]
  expect tab.texts(css(".gloss"))[0] == "½ × the blue bowl of fish sauce"
  expect ranges(tab) == ["137–148 g", "28–54 g", "686–740 g"]
  expect suggestions(tab) == ["143 g", "41 g", "715 g"]
  expect tab.texts(css(".line .tag")) == ["Close", "Narrowing", "Close", "No notes yet"]
}

test "a recipe that was never cooked gets its ranges from the others" {
  tab = open_recipe("Bánh xèo")
  expect ranges(tab) == ["274–296 g", "229–247 g", "343–370 g", "198–242 g"]
}

test "a half batch halves the figures, and both sides of a disagreement" {
  tab = open_recipe("Canh chua cá lóc")
  expect ranges(tab) == ["36–44 g or 65–72 g", "over 48 g", "18.7–36 g", "99–121 g"]
  expect suggestions(tab) == ["40 g", "60 g", "27 g", "110 g"]
  expect small_print(tab) == ["fits 2 of 3 notes", "or 65 g"]
  tab.click("½ ×")
  expect suggestions(tab) == ["20 g", "30 g", "14 g", "55 g"]
  expect small_print(tab) == ["fits 2 of 3 notes", "or 33 g"]
}

// The spoon is between 10.98 and 21.18 ml, on a ruler of 30.
test "a line's gauge is drawn from its own range" {
  tab = open_recipe("Thịt kho trứng")
  expect tab.attribute(css(".line:nth-child(3) .band"), "style") == "left: 36.6%; right: 29.4%;"
  expect tab.attribute(css(".line:nth-child(3) .tried[data-tone=too_much]"), "style")
    == "left: 70.6%;"
}

// The two notes leave exactly 99 g of fish sauce in the ladle, which is 82.5 ml.
test "a range that has shrunk to a point still says what to try" {
  tab = open_recipe("Canh chua cá lóc")
  for grams in ["90", "110"] { cook(tab, "một vá nước mắm", grams, "Ba", "just right") }
  expect suggestions(tab)[1] == "99 g"
  go_to_recipe(tab, "Chè đậu xanh")
  tab.click("Edit")
  tab.type("How many, line 3", "1/8")
  tab.click("Save recipe")
  expect suggestions(tab)[2] == "about 10.3 g"
}

// 200 g of fish sauce in three ladles is 55.56 ml, so two ladles of coconut milk are 111.111 g.
// That's the very floor of its side, since someone else found it too much.
test "what was found right is suggested even where it's at the edge of its range" {
  tab = open_recipe("Canh chua cá lóc")
  tab.click("3 ×")
  tab.click("Note an attempt")
  tab.type("Grams for một vá nước mắm", "200")
  add_tasting(tab, "một vá nước mắm", "Ba", "just right")
  add_tasting(tab, "một vá nước mắm", "Dì Tư", "too much")
  tab.click("Save attempt")
  go_to_recipe(tab, "Chè đậu xanh")
  expect ranges(tab)[2] == "80–111 g or 111–122 g"
  expect suggestions(tab)[2] == "96 g" and small_print(tab) == ["fits 2 of 3 notes", "or 111.12 g"]
}

test "a weight that was found right is suggested for the same pot just as it was weighed" {
  tab = open_recipe("Canh chua cá lóc")
  cook(tab, "một vá nước mắm", "212", "Ba", "just right")
  expect suggestions(tab)[1] == "212 g"
}

// Three verdicts on 200 g leave the middle side no room at all, and 111.111 g can't be weighed.
test "a side that's too narrow to weigh doesn't cost the others their suggestions" {
  tab = open_recipe("Canh chua cá lóc")
  tab.click("3 ×")
  tab.click("Note an attempt")
  tab.type("Grams for một vá nước mắm", "200")
  for verdict in ["too little", "just right", "too much"] {
    add_tasting(tab, "một vá nước mắm", "Ba", verdict)
  }

  tab.click("Save attempt")
  go_to_recipe(tab, "Chè đậu xanh")
  expect suggestions(tab)[2] == "96 g"
  expect small_print(tab) == ["fits 2 of 4 notes", "or about 111 g or 139 g"]
}

test "a side that's too narrow to weigh can lead, and no other weight takes its place" {
  tab = open_recipe("Canh chua cá lóc")
  tab.click("3 ×")
  tab.click("Note an attempt")
  tab.type("Grams for một vá nước mắm", "200")
  for verdict in ["too little", "just right", "just right", "too much"] {
    add_tasting(tab, "một vá nước mắm", "Ba", verdict)
  }

  tab.click("Save attempt")
  go_to_recipe(tab, "Chè đậu xanh")
  expect suggestions(tab)[2] == "about 111 g"
  expect small_print(tab) == ["fits 3 of 5 notes", "or 96 g or 139 g"]
  tab.click("Note an attempt")
  expect tab.texts(css(".trial-row:nth-child(3) :is(.unweighable, .link)"))
    == ["Try about 111 g", "Use 96 g", "Use 139 g"]
}

test "the side that the most notes allow leads, even if it's the highest" {
  tab = open_recipe("Canh chua cá lóc")
  line = "một nắm me chín"
  cook(tab, line, "50", "Cậu Út", "too little")
  expect suggestions(tab)[0] == "40 g"
  expect small_print(tab) == ["fits 2 of 4 notes", "or 58 g or 65 g"]
  for taster in ["Cậu Út", "Bà Ngoại"] { cook(tab, line, "70", taster, "just right") }
  expect suggestions(tab)[0] == "70 g"
  expect small_print(tab) == ["fits 4 of 6 notes", "or 40 g or 58 g"]
  tab.click("Note an attempt")
  expect tab.texts(css(".trial-row:first-child .link")) == ["Use 70 g", "Use 40 g", "Use 58 g"]
}

test "a recipe that has gone says so" {
  unused_id = 9999
  expect open_tab("/recipes/{unused_id}").is_visible("That recipe isn't in the box")
}
