import test_tabs { css, open_tab }
import ./helpers {
  add_tasting, backup_from, choose_backup, cook, last_download, one_spoon_backup, open_measure,
  open_recipe, ranges, start_again, suggestions, weigh, write_down,
}

with test_tabs

test "a backup brings back a box that was emptied" {
  tab = open_recipe("Thịt kho trứng")
  tab.click("Remove attempt 1")
  backup = backup_from(tab)
  start_again(tab)
  expect tab.count(css(".tile")) == 0 and not tab.is_visible("Undo")

  choose_backup(tab, backup)
  expect tab.is_visible("Open this backup of 6 recipes and 4 attempts?")
  tab.click("Replace the box")
  tab.click("Thịt kho trứng")
  expect ranges(tab)[1] == "over 28 g"
}

test "an Undo for a weighing doesn't outlast its box" {
  tab = open_measure("chén xanh")
  tab.click("Remove: weighing, 235 g")
  tab.click("Backup")
  expect tab.is_visible("Undo")
  tab.click("Empty the box")
  tab.click("Replace the box")
  expect not tab.is_visible("Undo")
}

// Each has capitals, and an accent that was typed apart from its letter.
fn hers(what: Str) -> Text { "{what} Cu\u{309}a MẸ" }

test "whatever is typed is shown as it was, after a reload and a backup" {
  (line, measure, filling) = (hers("Line"), hers("Measure"), hers("Filling"))
  tab = open_tab("/recipes/new")
  tab.type("Her name for it", hers("Dish"))
  tab.type("Her words, line 1", line)
  tab.type("How many, line 1", "1")
  tab.type("Measure, line 1", measure)
  tab.type("Ingredient, line 1", hers("Herb"))
  tab.type("How she told it", hers("Method"))
  tab.click("Save recipe")
  tab.click("Note an attempt")
  tab.type("Grams for {line}", "10")
  add_tasting(tab, line, hers("Aunt"), "just right")
  tab.type("What they said", hers("Said"))
  tab.type("How did it go?", hers("Remark"))
  tab.click("Save attempt")
  tab.click(measure)
  weigh(tab, "1", filling, "20")

  tab.reload()
  other = open_tab("/", browser: "her sister's")
  choose_backup(other, backup_from(tab))
  other.click("Replace the box")
  other.click(hers("Dish"))
  expect other.texts(css("h1, .line .hers, .method, .remark, .tasting")) == [
    hers("Dish"),
    line,
    hers("Method"),
    hers("Remark"),
    "just right {hers("Aunt")} {hers("Said")}",
  ]
  other.click(measure)
  expect other.texts(css("h1, .subject h2, .note q")) == [
    measure,
    "One {measure} {hers("Herb")} is 9–11 g",
    hers("Said"),
    "One {measure} {filling} is 19–21 g",
  ]
}

test "saved lines keep their measure until it's changed by hand" {
  tab = open_tab("/")
  choose_backup(tab, one_spoon_backup)
  tab.click("Replace the box")
  tab.click("Cá kho")
  expect ranges(tab) == ["32–40 g", "16.2–19.8 g"]
  tab.click("Edit")
  tab.type("Her words, line 2", "một muỗng cà phê muối hột")
  tab.click("Save recipe")
  expect ranges(tab) == ["32–40 g", "16.2–19.8 g"]
  tab.click("Edit")
  tab.type("Measure, line 2", "muỗng cà phê")
  tab.click("Save recipe")
  expect ranges(tab) == ["32–40 g"] and tab.texts(css(".line .tag")) == ["Close", "No notes yet"]
}

test "a file that isn't a backup changes nothing, and nor does saying no" {
  tab = open_tab("/")
  tab.click("Start your own")
  tab.click("Cancel")
  choose_backup(tab, `{"name": "something else"}`)
  expect tab.has_text(css(".toast"), "isn't a backup")
  tab.click("Recipes")
  expect tab.count(css(".tile")) == 6
}

test "from an empty box, two attempts give a range" {
  words = "half the blue bowl of fish sauce"
  tab = open_tab("/")
  tab.click("Start your own")
  tab.click("Replace the box")
  expect not tab.is_visible("Start your own")
  for screen in ["Measures", "Ingredients", "Disagreements", "Recipes"] { tab.click(screen) }
  write_down(tab, "Cá kho tộ", [words])
  cook(tab, words, "80", "Ba", "too little")
  expect ranges(tab) == ["over 80 g"] and suggestions(tab) == ["100 g"]
  cook(tab, words, "100", "Ba", "too much")
  expect ranges(tab) == ["80–100 g"] and suggestions(tab) == ["90 g"]
}

test "a change that can't be saved is reported, and can still be downloaded" {
  tab = open_recipe("Chè đậu xanh")
  tab.set_storage_full(true)
  cook(tab, "một nhúm muối cho đậm", "0,5", "Bà Ngoại", "just right")
  tab.click("Download it")
  expect last_download(tab).contains("Bà Ngoại")
}
