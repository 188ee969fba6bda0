// The README's example, and what has to hold on every screen.
import test_tabs { css, open_tab }
import ./views/helpers { cook, open_recipe, ranges, suggestions, type_recipe }
import ./views/line_helpers { parts }

with test_tabs

test "the README's first recipe runs as it's shown" {
  words = "nửa chén nước mắm"
  tab = open_tab("/")
  tab.click("Start your own")
  tab.click("Replace the box")
  type_recipe(tab, "Nước chấm", [words])
  expect parts(tab) == "½ | chén | nước mắm"
  tab.click("Save recipe")
  cook(tab, words, "100", "Ba", "too little")
  expect ranges(tab) == ["over 100 g"]
  cook(tab, words, "140", "Ba", "too much")
  expect ranges(tab) == ["100–140 g"] and suggestions(tab) == ["120 g"]
  tab.click("Copy as text")
  expect tab.copied() == "Nước chấm\n\nnửa chén nước mắm – 120 g"
}

test "random clicking and typing never makes the page panic" {
  set_time_limit(4m)
  tab = open_recipe("Canh chua cá lóc")
  tab.click(each("Edit", "Edit attempt 2", "nắm me", "Ingredients", "2 ×"))
  tab.run_random_steps(60)
}

test "every screen fits a small phone" {
  set_time_limit(2m)
  tab = open_recipe("Canh chua cá lóc")
  tab.resize(340, 700)
  for link in [
    "2 ×", "Edit attempt 2", "Cancel", "Edit", "Cancel", "nắm me", "Measures", "Ingredients",
    "Backup", "Recipes",
  ] {
    tab.click(link)
    expect not tab.overflows_horizontally(css("html"))
  }
}
