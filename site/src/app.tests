import test_tabs { css, open_tab }
import ./example { example_box }
import ./views/helpers {
  add_tasting, cook, go_to_recipe, measure_address, open_measure, open_recipe, problem, ranges,
  start_again,
}

with test_tabs

const ladle = "một vá nước mắm"

test "attempts that are entered in two tabs at once are both kept" {
  (tab, other) = (open_recipe("Canh chua cá lóc"), open_recipe("Canh chua cá lóc"))
  tab.click("Note an attempt")
  tab.type("Grams for {ladle}", "80")
  add_tasting(tab, ladle, "Cậu Út", "too much")
  cook(other, ladle, "60", "Cậu Út", "too little")
  tab.click("Save attempt")
  expect ranges(tab)[1] == "60–80 g" and ranges(other)[1] == "60–80 g"
}

test "a form doesn't overwrite another tab's change without saying so" {
  (open, field, save) = each(
    ("Edit attempt 1", "How did it go?", "Save attempt"),
    ("Edit", "In English", "Save recipe"),
  )
  (tab, other) = (open_recipe("Canh chua cá lóc"), open_recipe("Canh chua cá lóc"))
  tab.click(open)
  tab.type(field, "Mine")
  other.click(open)
  other.type(field, "Theirs")
  other.click(save)
  tab.click(save)
  expect problem(tab).contains("another tab") and other.is_visible("Theirs")
  tab.click(save)
  expect other.is_visible("Mine")
}

test "a dialog warns of each change in another tab before it overwrites one" {
  (address, open, save, name) = each(
    (measure_address(example_box(), "chén xanh"), "Edit", "Save measure", "chén xanh"),
    ("/ingredients", "Edit đường", "Save ingredient", "đường"),
  )
  (tab, other) = (open_tab(address), open_tab(address))
  tab.click(open)
  tab.type("In English", "Mine")
  for theirs in ["Theirs", "Theirs again"] {
    other.click(open)
    other.type("In English", theirs)
    other.click(save)
    tab.click(save)
    expect problem(tab).contains("another tab") and other.is_visible(theirs)
    expect tab.value("In English") == "Mine"
  }

  tab.click(save)
  expect other.is_visible("Mine") and other.is_visible(name)
}

test "a dialog saves at once if the other tab changed a different card, and both are kept" {
  (tab, other) = (open_measure("chén xanh"), open_tab("/ingredients"))
  tab.click("Edit")
  tab.type("In English", "the chipped bowl")
  other.click("Edit đường")
  other.type("In English", "palm sugar")
  tab.click("Save measure")
  other.click("Save ingredient")
  go_to_recipe(tab, "Nước mắm pha")
  expect tab.texts(css(".gloss"))[1] == "½ × the chipped bowl of palm sugar"
}

test "what's typed into an attempt outlasts its removal in another tab, and can be saved" {
  (tab, other) = (open_recipe("Nước mắm pha"), open_recipe("Nước mắm pha"))
  tab.click("Edit attempt 1")
  tab.type("How did it go?", "Ba cried.")
  other.click("Remove attempt 1")
  expect tab.is_visible("Save attempt")
  tab.click("Save attempt")
  expect problem(tab).contains("removed in another tab") and other.count(css(".attempt")) == 0
  tab.click("Save attempt")
  expect other.texts(css(".remark, .tasting")) == ["Ba cried.", "just right Dì Tư Đó, vậy đó!"]
}

test "a recipe's form keeps to a measure that another tab renames" {
  (tab, other) = (open_recipe("Thịt kho trứng"), open_measure("muỗng canh"))
  tab.click("Edit")
  tab.type("In English", "Mine")
  other.click("Edit")
  other.type("Her name for it", "muỗng sành")
  other.click("Save measure")
  tab.click("Save recipe")
  expect other.texts(css(".uses strong")) == ["28–54 g", "18.7–36 g", "44–85 g"]
  expect tab.is_visible("Mine")
}

test "Undo doesn't overwrite a card in a box that another tab has put in this one's place" {
  (address, name, remove) = each(
    ("/", "Thịt kho trứng", "Remove attempt 1"),
    ("/measures", "chén xanh", "Remove: weighing, 235 g"),
  )
  (tab, other) = (open_tab(address), open_tab("/backup"))
  tab.click(name)
  tab.click(remove)
  start_again(other, "Open the example")
  other.visit(measure_address(example_box(), "chén xanh"))
  other.click("Set aside: weighing, 235 g")
  other.click("Set aside: Ba, 100 g")
  tab.click("Undo")
  expect other.count(css(".rung.set-aside")) == 2
  expect tab.is_visible(
    "That couldn't be undone, because the box has been replaced in another tab."
  )
}

test "every screen survives the box being emptied in another tab" {
  set_time_limit(4m)
  tab = open_recipe("Canh chua cá lóc")
  tab.click(
    each(
      "Edit",
      "Edit attempt 1",
      "Note an attempt",
      "the ladle",
      "nắm me",
      "Recipes",
      "Measures",
      "Ingredients",
      "2 ×",
    )
  )
  other = open_tab("/backup")
  start_again(other)
  expect not tab.screen().contains("nước mắm")
}

test "random clicking and typing never makes the page panic" {
  set_time_limit(4m)
  tab = open_recipe("Canh chua cá lóc")
  tab.click(each("Edit", "Edit attempt 2", "nắm me", "Ingredients", "2 ×"))
  tab.run_random_steps(60)
}

test "every screen fits a small phone" {
  set_time_limit(2m)
  tab = open_recipe("Canh chua cá lóc")
  tab.resize(340, 700)
  for link in [
    "2 ×", "Edit attempt 2", "Cancel", "Edit", "Cancel", "nắm me", "Measures", "Ingredients",
    "Backup", "Recipes",
  ] {
    tab.click(link)
    expect not tab.overflows_horizontally(css("html"))
  }
}
