import test_tabs { css }
import ./helpers { go_to_recipe, open_recipe, problem, ranges, start_recipe }

with test_tabs

test "a new recipe has grams at once for a measure that's known" {
  tab = start_recipe("Cá kho", "half the blue bowl of fish sauce")
  tab.press("enter")
  expect tab.is_focused("Her words, line 2")
  tab.type("Her words, line 2", "hai ly nước dừa")
  tab.click("Add a line")
  expect tab.texts(css(".hint"))[1] == "“ly” is a new measure."
  tab.click("Save recipe")
  expect ranges(tab) == ["137–148 g"] and tab.count(css(".line")) == 2
  tab.click("Measures")
  expect tab.texts(css(".tile h2")).last() == "ly"
}

test "her spaces, capitals and separately typed accents come back unchanged" {
  words = " NỬA  chén xanh nu\u{31b}o\u{31b}\u{301}c mắm <ngon> "
  tab = start_recipe("Pho\u{31b}\u{309} ", words)
  tab.type("How she told it", "  Hoà\n\nhòa ")
  tab.click("Save recipe")
  tab.reload()
  expect ranges(tab) == ["137–148 g"]
  tab.click("Edit")
  expect tab.value("Her words, line 1") == words
  expect tab.value("Her name for it") == "Pho\u{31b}\u{309} "
  expect tab.value("How she told it") == "  Hoà\n\nhòa "
}

test "a recipe that's refused adds none of its new measures" {
  tab = start_recipe("Chè", "hai ly nước")
  tab.click("Add a line")
  tab.type("Her words, line 2", "lưng chén xanh đường")
  tab.click("Save recipe")
  expect problem(tab) == "Say how many for “lưng chén xanh đường”, such as 2, 1/2 or 1.5."
  tab.set_allowed(:dialogs, true)
  tab.click("Measures")
  expect tab.count(css(".tile")) == 7
}

test "a line that was weighed keeps its notes through a correction, and can't lose them" {
  tab = open_recipe("Thịt kho trứng")
  tab.click("Edit")
  expect tab.is_disabled("Remove line 3")
  tab.click("Remove line 1")
  tab.type("Her words, line 2", "hai thìa đường")
  expect tab.value("Measure, line 2") == "muỗng canh"
  tab.type("Measure, line 2", "")
  tab.type("How many, line 2", "2")
  tab.click("Save recipe")
  expect problem(tab) == "“hai thìa đường” has been weighed, so it needs its measure."
  tab.type("Measure, line 2", "muong")
  tab.click(css("[role=option]"))
  tab.click("Save recipe")
  expect ranges(tab)[1] == "28–54 g"
  go_to_recipe(tab, "Canh chua cá lóc")
  expect ranges(tab)[2] == "28–54 g"
}

test "a line can be moved" {
  tab = open_recipe("Chè đậu xanh")
  tab.click("Edit")
  tab.press_in(css(".drafts > li:first-child > button"), "space")
  tab.press("down")
  tab.press("space")
  tab.click("Save recipe")
  expect tab.texts(css(".line .hers"))[..2] == ["lưng chén xanh đường", "một lon sữa bò đậu xanh"]
}

test "removing a recipe asks first, and takes its notes out of the ranges" {
  tab = open_recipe("Nước mắm pha")
  tab.click("Remove Nước mắm pha")
  tab.click("Cancel")
  tab.click("Remove Nước mắm pha")
  tab.click("Remove")
  tab.click("Thịt kho trứng")
  expect ranges(tab)[0] == "134–148 g"
}
