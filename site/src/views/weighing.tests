import test_tabs { css }
import ./helpers { go_to_recipe, open_measure, problem, ranges, weigh }

with test_tabs

test "weighing water in the spoon narrows a recipe's sugar" {
  tab = open_measure("muỗng canh")
  weigh(tab, "10", "water", "160")
  expect tab.texts(css(".subject h2")) == ["One muỗng canh is 15.2–16.8 ml"]
  go_to_recipe(tab, "Thịt kho trứng")
  expect ranges(tab)[1] == "39–43 g"
}

test "a weighing can be removed, and brought back" {
  tab = open_measure("lóng tay")
  weigh(tab, "1", "gừng", "10")
  tab.click("Remove: weighing, 10 g")
  expect tab.texts(css(".subject h2")) == ["One lóng tay gừng"]
  tab.click("Undo")
  expect tab.texts(css(".subject h2")) == ["One lóng tay gừng is 8.5–11.5 g"]
}

test "a weighing that's set aside stays on the chart, but stops counting" {
  tab = open_measure("chén xanh")
  tab.click("Set aside: weighing, 235 g")
  expect tab.texts(css(".subject h2")) == ["One chén xanh is 229–280 ml"]
  expect tab.texts(css(".set-aside .claim")) == ["The scales · 235 g weighed"]
}

test "a weighing that's refused or canceled leaves nothing behind" {
  tab = open_measure("vá")
  weigh(tab, "some", "", "")
  expect problem(tab) == "Say how many, such as 2, 1/2 or 1.5."
  tab.type("How many", "1/2")
  tab.click("Save weighing")
  expect problem(tab) == "Say what you filled it with."
  tab.type("Filled with", "nước lèo")
  tab.click("Save weighing")
  expect problem(tab) == "Enter the weight, in grams, such as 1200 or 2.5."
  tab.click("Cancel")
  tab.click("Leave")
  tab.click("Weigh it")
  expect tab.value("Filled with") == "" and tab.stored(:unsent, "recipe-box") is none
}

test "an Escape that only closes the suggestions asks nothing, and the next one does" {
  tab = open_measure("vá")
  tab.click("Weigh it")
  tab.type("Filled with", "nuoc")
  expect tab.count(css("[role=option]")) > 0
  tab.press("escape")
  expect tab.count(css("[role=option]")) == 0 and not tab.is_visible("Leave without saving?")
  expect tab.value("Filled with") == "nuoc"
  tab.press("escape")
  expect tab.is_visible("Leave without saving?")
}

test "Escape asks at once if there are no suggestions, and however often it's pressed, loses nothing" {
  tab = open_measure("vá")
  tab.click("Weigh it")
  tab.type("Filled with", "nước lèo")
  for presses in 1..=6 {
    tab.press("escape")
    expect tab.is_visible("Leave without saving?") == (presses % 2 == 1)
  }

  expect tab.value("Filled with") == "nước lèo" and tab.is_focused("Filled with")
}
