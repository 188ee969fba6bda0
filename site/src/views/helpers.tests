// Steps and questions that the page tests share.
import json
import test_tabs { BrowserTab, css, open_tab }
import ../rules/box { RecipeBox }
import ../rules/entries { Attempt, AttemptId }
import ../rules/fixtures { march, trial }
import ../rules/scale { Grams, Verdict }

// Opens the page with this text where its box is saved.
pub fn open_stored(text: Str, address: Str = "/") -> BrowserTab {
  tab = open_tab("/backup")
  tab.store(:unsent, "recipe-box", text)
  tab.visit(address)
  tab
}

pub fn open_box(box: RecipeBox, address: Str = "/") -> BrowserTab {
  open_stored(json.encode(box), address)
}

// A weight that was cooked, and who said what of it.
pub data Pot { grams: Grams, said: List<(Text, Verdict)> }

// Each pot is an attempt of its own, at the first line of the box's first recipe.
pub fn open_with_pots(take box: RecipeBox, pots: [Pot], address: Str = "/") -> BrowserTab {
  recipe = box.recipes.keys()[0]
  for pot in pots {
    trials = [trial(box.recipes[recipe].lines[0].id, pot.grams, pot.said)]
    box.put_attempt(AttemptId(box.new_id()), Attempt { recipe, date: march(2), trials })
  }

  open_box(box, address)
}

pub fn go_to_recipe(tab: BrowserTab, name: Str) {
  tab.click("Recipes")
  tab.click(name)
}

pub fn open_recipe(name: Str) -> BrowserTab {
  tab = open_tab("/")
  tab.click(name)
  tab
}

pub fn ranges(tab: BrowserTab) -> List<Text> { tab.texts(css(".line .range")) }
pub fn suggestions(tab: BrowserTab) -> List<Text> { tab.texts(css(".line .next strong")) }

// For each line whose notes disagree, how many of them the leading range fits, and the other
// weights.
pub fn small_print(tab: BrowserTab) -> List<Text> { tab.texts(css(".line .next small")) }

pub fn problem(tab: BrowserTab) -> Text { tab.texts(css("form .alert")).join("") }

// Adds a note to the attempt that's being entered. The new row's name field has the focus.
pub fn add_tasting(tab: BrowserTab, words: Str, taster: Str, verdict: Str) {
  tab.click("{verdict}: {words}")
  tab.type(css(":focus"), taster)
  tab.press("tab")
}

// Enters an attempt with one weight and one note, from the recipe's screen.
pub fn cook(tab: BrowserTab, words: Str, grams: Str, taster: Str, verdict: Str) {
  tab.click("Note an attempt")
  tab.type("Grams for {words}", grams)
  add_tasting(tab, words, taster, verdict)
  tab.click("Save attempt")
}

// Presses each of these in the menu of an open recipe.
pub fn tick(tab: BrowserTab, names: [Text]) {
  tab.click("Cooking for")
  for name in names { tab.click(name) }
  if tab.count(css("[role=menu]")) > 0 { tab.press("escape") }
}

pub fn measure_address(box: RecipeBox, name: Str) -> Text {
  "/measures/{box.measure_named(name) else panic("the box has no such measure")}"
}

pub fn open_measure(name: Str) -> BrowserTab {
  tab = open_tab("/measures")
  tab.click(name)
  tab
}

// Enters a weighing, from the measure's screen.
pub fn weigh(tab: BrowserTab, portion: Str, ingredient: Str, grams: Str) {
  tab.click("Weigh it")
  tab.type("Filled with", ingredient)
  tab.type("How many", portion)
  tab.type("Weight", grams)
  tab.click("Save weighing")
}

// Opens the form for a new recipe, and types these into it.
pub fn type_recipe(tab: BrowserTab, name: Str, lines: [Text] = []) {
  tab.click("Recipes")
  tab.click("Write down a recipe")
  tab.type("Her name for it", name)
  for at, words in lines {
    if at > 0 { tab.click("Add a line") }
    tab.type("Her words, line {at + 1}", words)
  }
}

// The same, in a new tab.
pub fn start_recipe(name: Str, words: Str) -> BrowserTab {
  tab = open_tab("/")
  type_recipe(tab, name, [words])
  tab
}

pub fn write_down(tab: BrowserTab, name: Str, lines: [Text] = []) {
  type_recipe(tab, name, lines)
  tab.click("Save recipe")
}

// Presses one of the buttons under "Start again", and says yes.
pub fn start_again(tab: BrowserTab, button: Str = "Empty the box") {
  tab.click("Backup")
  tab.click(button)
  tab.click("Replace the box")
}

pub fn last_download(tab: BrowserTab) -> Text {
  (tab.downloads().last() else panic("nothing was downloaded")).text()
}

pub fn backup_from(tab: BrowserTab) -> Text {
  tab.click("Backup")
  tab.click("Download a backup")
  last_download(tab)
}

pub fn choose_backup(tab: BrowserTab, text: Str) {
  tab.click("Backup")
  tab.add_file("box.json", "application/json", text.bytes)
  tab.type(css("input[type=file]"), "box.json")
}

// The page wrote this before it knew any size words, and so both lines are under "muỗng".
pub const one_spoon_backup: Str = embed "one_spoon_backup.json"
