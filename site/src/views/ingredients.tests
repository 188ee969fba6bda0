import test_tabs { css, open_tab }
import ./helpers { go_to_recipe, problem, ranges }

with test_tabs

test "the table is searched without accents, and counts an ingredient's recipes" {
  tab = open_tab("/ingredients")
  tab.type(css("main input"), "duong")
  expect tab.texts(css("tbody td"))[..4] == ["đường", "sugar", "85 g", "4"]
}

test "an ingredient without a density keeps its own notes, and stops sharing them" {
  tab = open_tab("/ingredients")
  tab.click("Edit đường")
  tab.type("Grams in 100 ml", "")
  tab.click("Save ingredient")
  go_to_recipe(tab, "Nước mắm pha")
  expect ranges(tab) == ["134–148 g", "97–119 g", "223–247 g"]
}

test "names that differ by an accent are different, and only an unused ingredient can go" {
  tab = open_tab("/ingredients")
  tab.click("Add an ingredient")
  tab.type("Her name for it", "Me")
  tab.click("Save ingredient")
  expect problem(tab) == "“Me” is already in the box."
  tab.type("Her name for it", "mè")
  tab.click("Save ingredient")
  expect tab.count(css("tbody tr")) == 16 and not tab.is_visible("Remove me")
  tab.click("Remove mè")
  tab.click("Remove")
  expect tab.count(css("tbody tr")) == 15
}

test "a density that isn't a number yet is typing too" {
  tab = open_tab("/ingredients")
  tab.click(each("Add an ingredient", "Edit đường", "Edit tiêu"))
  before = tab.value("Grams in 100 ml")
  tab.type("Grams in 100 ml", "about 90")
  tab.press("escape")
  tab.click("Keep typing")
  expect tab.value("Grams in 100 ml") == "about 90"
  tab.click("Cancel")
  tab.click("Keep typing")
  expect tab.value("Grams in 100 ml") == "about 90"
  tab.type("Grams in 100 ml", before)
  tab.press("escape")
  expect tab.count(css("dialog")) == 0
}

test "a density is saved only once it's a whole number from 1 to 300" {
  tab = open_tab("/ingredients")
  tab.type(css("main input"), "duong")
  tab.click("Edit đường")
  for typed in ["about 90", "0", "301", "85,5"] {
    tab.type("Grams in 100 ml", typed)
    tab.click("Save ingredient")
    expect problem(tab).starts_with("Enter from 1 to 300 grams")
  }

  tab.type("Grams in 100 ml", " 90 ")
  tab.click("Save ingredient")
  expect tab.texts(css("tbody td"))[..3] == ["đường", "sugar", "90 g"]
}
