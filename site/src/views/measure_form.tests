import test_tabs { css, open_tab }
import ../example { example_box }
import ../rules/box { RecipeBox }
import ./helpers { measure_address, open_box, open_measure, problem, write_down }

with test_tabs

test "renaming a measure keeps its range, and never rewrites her words" {
  tab = open_measure("vá")
  tab.click("Edit")
  tab.type("Her name for it", "cái muôi")
  tab.click("Save measure")
  expect tab.texts(css(".subject h2")) == ["One cái muôi is over 40 ml"]
  expect tab.texts(css(".uses .hers")) == ["một vá nước mắm", "hai vá nước cốt dừa"]
  expect not tab.is_visible("Remove cái muôi")
}

test "a measure needs a name, and can be removed while nothing uses it" {
  tab = open_tab("/measures")
  tab.click("Add a measure")
  tab.click("Save measure")
  expect problem(tab) == "Enter what she called it."
  tab.type("Her name for it", "tách trà")
  tab.click("Cup")
  tab.click("Save measure")
  tab.click("tách trà")
  tab.click("Remove tách trà")
  tab.click("Remove")
  expect tab.count(css(".tile")) == 7
}

test "going back asks before it loses a story that's being typed" {
  tab = open_measure("vá")
  tab.click("Edit")
  tab.type("Its story", "Bà Ngoại carved it.")
  tab.set_allowed(:dialogs, false)
  tab.back()
  expect tab.address() == measure_address(example_box(), "vá")
    and tab.value("Its story") == "Bà Ngoại carved it."
}

test "Escape and Cancel ask before they lose a story, and not otherwise" {
  tab = open_measure("vá")
  before = tab.texts(css("main"))
  tab.click("Edit")
  tab.type("Its story", "Bà Ngoại carved it.")
  tab.press("escape")
  expect tab.is_visible("Leave without saving?")
  tab.click("Keep typing")
  expect tab.value("Its story") == "Bà Ngoại carved it."

  tab.click("Cancel")
  tab.click("Leave")
  expect tab.count(css("dialog")) == 0 and tab.texts(css("main")) == before
  tab.click("Edit")
  expect tab.value("Its story") == "Lost in the move, so we can only go by taste."
  tab.press("escape")
  expect tab.count(css("dialog")) == 0
}

test "a measure that a line brings in has the shape and color in its name, or else the usual color" {
  (name, shape, color) = each(
    ("chén gỗ", "Bowl", "brown"),
    ("ly vàng", "Cup", "yellow"),
    ("green cup", "Cup", "green"),
    ("wooden spoon", "Spoon", "brown"),
    ("chén tím", "Bowl", "steel"),
    ("nắm trắng", "Handful", "brown"),
  )
  tab = open_box(RecipeBox())
  write_down(tab, "Canh", ["1 {name} nước"])
  tab.click(name)
  tab.click("Edit")
  expect tab.texts(css(".shapes [aria-pressed=true]")) == [shape] and tab.value("Color") == color
}
