// What the recipe form guesses for a new line, and the grams that it then gets.
import test_tabs { css, open_tab }
import ../rules/box { RecipeBox }
import ../rules/entries { Measure }
import ../rules/fixtures { water_box }
import ./helpers {
  cook, go_to_recipe, open_box, ranges, start_recipe, suggestions, type_recipe, weigh, write_down,
}
import ./line_helpers { hint_under, open_eight_bowls, parts, warnings }

with test_tabs

test "a plural is guessed, and has its measure's grams" {
  tab = start_recipe("Canh", "two handfuls of bean sprouts")
  expect parts(tab) == "2 | nắm | giá"
  tab.type("Her words, line 1", "2 teaspoons salt")
  expect parts(tab) == "2 | teaspoon | muối"
  tab.type("Her words, line 1", "three blue bowls of water")
  expect parts(tab) == "3 | chén xanh | nước"
  tab.click("Save recipe")
  expect ranges(tab) == ["686–740 g"]
}

test "a list's number isn't taken for an amount, and stays in her words" {
  (words, how_many, grams) = each(
    ("3. 1/2 chén xanh đường", "½", "101 g"),
    ("2. nửa chén xanh nước mắm", "½", "143 g"),
    ("12) nửa chén xanh nước mắm", "½", "143 g"),
    ("1. hai chén xanh đường", "2", "405 g"),
    ("2.5 chén xanh đường", "2½", "505 g"),
    ("2 1/2 chén xanh đường", "2½", "505 g"),
  )
  tab = start_recipe("Chè", words)
  expect tab.value("How many, line 1") == how_many and hint_under(tab) == ""
  tab.click("Save recipe")
  expect suggestions(tab) == [grams]
  tab.click("Copy as text")
  expect tab.copied() == "Chè\n\n{words} – {grams}"
}

test "a teaspoon and a soup spoon each have their own notes" {
  (sauce, salt) = ("hai muỗng canh nước mắm", "một muỗng cà phê muối")
  tab = open_tab("/")
  tab.click("Start your own")
  tab.click("Replace the box")
  type_recipe(tab, "Cá kho", [sauce, salt])
  expect parts(tab) == "2 | muỗng canh | nước mắm" and parts(tab, 2) == "1 | muỗng cà phê | muối"
  tab.click("Save recipe")
  cook(tab, sauce, "36", "Ba", "just right")
  expect ranges(tab) == ["32–40 g"] and tab.texts(css(".line .tag")) == ["Close", "No notes yet"]
  cook(tab, salt, "6", "Ba", "just right")
  expect ranges(tab) == ["32–40 g", "5.4–6.6 g"]
  tab.click("Disagreements")
  expect tab.is_visible("No notes disagree at the moment.")
}

test "a small blue bowl isn't given the blue bowl's grams" {
  tab = start_recipe("Chè", "một chén xanh nhỏ đường")
  expect parts(tab) == "1 | chén xanh nhỏ | đường"
  expect tab.texts(css(".hint")) == ["“chén xanh nhỏ” is a new measure."]
  tab.click("Save recipe")
  expect tab.texts(css(".line .tag")) == ["No notes yet"]
}

test "a red bowl isn't given the plain bowl's grams" {
  tab = open_eight_bowls()
  type_recipe(tab, "Canh", ["half the red bowl of water", "nửa chén đỏ nước"])
  expect parts(tab) == "½ | red bowl | nước" and parts(tab, 2) == "½ | chén đỏ | nước"
  expect warnings(tab).is_empty()
  tab.click("Save recipe")
  expect tab.texts(css(".line .tag")) == ["No notes yet", "No notes yet"]
  go_to_recipe(tab, "Cháo")
  expect ranges(tab) == ["1824–2016 g"]
}

test "red beans and brown sugar go in the plain bowl" {
  tab = open_eight_bowls()
  tab.click("Write down a recipe")
  tab.type("Her words, line 1", each("một chén đậu đỏ", "a bowl of brown sugar"))
  expect tab.value("Measure, line 1") == "chén"
}

test "a clay pot isn't given the grams of a soup bowl that's an accent away" {
  tab = open_box(water_box(Measure { name: "tô" }))
  type_recipe(tab, "Cá kho", ["một tộ nước"])
  tab.type("How many, line 1", "1")
  tab.type("Measure, line 1", "tộ")
  tab.type("Ingredient, line 1", "nước")
  tab.click("Save recipe")
  expect tab.texts(css(".line .tag")) == ["No notes yet"] and ranges(tab).is_empty()
  tab.click("Measures")
  expect tab.texts(css(".tile h2")) == ["tô", "tộ"]
}

test "a thumb and a knuckle each have their own grams" {
  tab = open_tab("/measures")
  tab.click("Add a measure")
  tab.type("Her name for it", "lóng tay cái")
  tab.type("In English", "a thumb")
  tab.click("Piece")
  tab.click("Save measure")
  for (measure, grams) in [("lóng tay cái", "20"), ("lóng tay", "8")] {
    tab.click("Measures")
    tab.click(measure)
    weigh(tab, "1", "gừng", grams)
  }

  write_down(tab, "Gà kho", ["một lóng tay cái gừng", "a thumb of ginger", "một lóng tay gừng"])
  expect ranges(tab) == ["17–23 g", "17–23 g", "6.8–9.2 g"]
}

test "cái makes a new measure after one that's in the box, but not before it" {
  tab = start_recipe("Gà kho", "một lóng tay cái gừng")
  expect parts(tab) == "1 | lóng tay cái | gừng"
  expect hint_under(tab) == "“lóng tay cái” is a new measure."
  tab.type("Her words, line 1", "một cái chén xanh nước")
  expect parts(tab) == "1 | chén xanh | nước" and hint_under(tab) == ""
}

test "a finger isn't taken for a thumb, whichever was added first" {
  (finger, thumb) = ("ngón tay", "ngón tay cái")
  names: List<Text> = each([thumb, finger], [finger, thumb], [thumb])
  tab = open_box(RecipeBox())
  tab.click("Measures")
  for name in names {
    tab.click("Add a measure")
    tab.type("Her name for it", name)
    tab.click("Save measure")
  }

  tab.visit("/recipes/new")
  tab.type("Her words, line 1", "một ngón tay gừng")
  expect tab.value("Measure, line 1") == (if names.has(finger) { finger } else { "" })
  tab.type("Her words, line 1", "một ngón tay cái gừng")
  expect parts(tab) == "1 | ngón tay cái | gừng"
}

test "one line can have a list's number, cái, a size word, rưỡi, a word to spare and advice" {
  tab = start_recipe("Canh", "4) hai cái muỗng canh rưỡi nước mắm nhĩ, để nguội")
  expect parts(tab) == "2½ | muỗng canh | nước mắm"
  expect hint_under(tab) == "The guess left out “nhĩ”. Check the measure and ingredient."
  tab.click("Save recipe")
  expect ranges(tab) == ["33–64 g"]
}

test "a new measure can have a color, cái and a size word, with rưỡi after them all" {
  tab = start_recipe("Chè", "2. một chén xanh cái nhỏ rưỡi đường thốt nốt, giã nhỏ")
  expect parts(tab) == "1½ | chén xanh cái nhỏ | đường"
  expect hint_under(tab)
    == "The guess left out “thốt nốt”. Check the measure and ingredient. “chén xanh cái nhỏ” is a new measure."
}
