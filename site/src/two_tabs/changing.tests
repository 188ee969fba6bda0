// Another tab saves a change while this one has a form open, or an Undo on offer.
import test_tabs { css, open_tab }
import ../example { example_box }
import ../views/helpers {
  add_tasting, cook, go_to_recipe, measure_address, open_measure, open_recipe, problem, ranges,
}

with test_tabs

const ladle = "một vá nước mắm"

test "attempts that are entered in two tabs at once are both kept" {
  (tab, other) = (open_recipe("Canh chua cá lóc"), open_recipe("Canh chua cá lóc"))
  tab.click("Note an attempt")
  tab.type("Grams for {ladle}", "80")
  add_tasting(tab, ladle, "Cậu Út", "too much")
  cook(other, ladle, "60", "Cậu Út", "too little")
  tab.click("Save attempt")
  expect ranges(tab)[1] == "60–80 g" and ranges(other)[1] == "60–80 g"
}

test "a dialog saves at once if the other tab changed a different entry, and both are kept" {
  (tab, other) = (open_measure("chén xanh"), open_tab("/ingredients"))
  tab.click("Edit")
  tab.type("In English", "the chipped bowl")
  other.click("Edit đường")
  other.type("In English", "palm sugar")
  tab.click("Save measure")
  other.click("Save ingredient")
  go_to_recipe(tab, "Nước mắm pha")
  expect tab.texts(css(".gloss"))[1] == "½ × the chipped bowl of palm sugar"
}

test "Undo puts an attempt back in its place, and keeps another tab's change" {
  tab = open_recipe("Thịt kho trứng")
  other = open_recipe("Nước mắm pha")
  tab.click("Remove attempt 1")
  other.click("Remove attempt 1")
  tab.click("Undo")
  expect tab.texts(css(".attempt .when")) == ["Oct 4, 2026", "Sep 13, 2026"]
  expect ranges(tab) == ["134–148 g", "28–54 g", "670–740 g"]
}

test "a form doesn't overwrite another tab's change without saying so" {
  (open, field, save) = each(
    ("Edit attempt 1", "How did it go?", "Save attempt"),
    ("Edit", "In English", "Save recipe"),
  )
  (tab, other) = (open_recipe("Canh chua cá lóc"), open_recipe("Canh chua cá lóc"))
  tab.click(open)
  tab.type(field, "Mine")
  other.click(open)
  other.type(field, "Theirs")
  other.click(save)
  tab.click(save)
  expect problem(tab).contains("another tab") and other.is_visible("Theirs")
  tab.click(save)
  expect other.is_visible("Mine")
}

test "a dialog warns of each change in another tab before it overwrites one" {
  (address, open, save, name) = each(
    (measure_address(example_box(), "chén xanh"), "Edit", "Save measure", "chén xanh"),
    ("/ingredients", "Edit đường", "Save ingredient", "đường"),
  )
  (tab, other) = (open_tab(address), open_tab(address))
  tab.click(open)
  tab.type("In English", "Mine")
  for theirs in ["Theirs", "Theirs again"] {
    other.click(open)
    other.type("In English", theirs)
    other.click(save)
    tab.click(save)
    expect problem(tab).contains("another tab") and other.is_visible(theirs)
    expect tab.value("In English") == "Mine"
  }

  tab.click(save)
  expect other.is_visible("Mine") and other.is_visible(name)
}

test "an open form offers the weight for a line as another tab has corrected it" {
  (tab, other) = (open_recipe("Cháo gà"), open_recipe("Cháo gà"))
  tab.click("Note an attempt")
  other.click("Edit")
  other.type("How many, line 2", "4")
  other.click("Save recipe")
  expect tab.texts(css(".weight .link")) == ["Use 128 g", "Use 950 g"]
}

test "whatever another tab does to the recipe, an open form matches a fresh one" {
  set_time_limit(2m)
  (tab, other) = (open_recipe("Cháo gà"), open_recipe("Cháo gà"))
  tab.click("Note an attempt")
  tab.type("Grams for nửa lon sữa bò gạo", "130")
  other.click("Edit")
  other.click("Add a line")
  match each(0..6) {
    0 => other.type("Her name for it", "Cháo gà ta")
    1 => other.type("Her words, line 2", "tám chén xanh nước lạnh")
    2 => other.type("Ingredient, line 1", "bột gạo")
    3 => other.type("Measure, line 2", "")
    4 => other.type("Her words, line 6", "một vá nước mắm")
    else => other.click("Remove line 2")
  }

  other.click("Save recipe")
  other.click("Note an attempt")
  expect tab.texts(css("h1, .weight")) == other.texts(css("h1, .weight"))
  tab.click("Save attempt")
  expect tab.texts(css(".trial > *")) == ["nửa lon sữa bò gạo", "130 g", "Nobody said"]
}

test "a recipe can't be saved without a line that another tab has weighed meanwhile" {
  (tab, other) = (open_recipe("Cháo gà"), open_recipe("Cháo gà"))
  tab.click("Edit")
  tab.click("Remove line 4")
  cook(other, "hai nhúm muối", "2", "Ba", "just right")
  tab.click("Save recipe")
  expect problem(tab) == "That couldn't be done, because a recipe or a note still needs it."
  expect other.texts(css(".line:nth-child(4) :is(.hers, .range)")) == ["hai nhúm muối", "1.8–2.2 g"]
}
