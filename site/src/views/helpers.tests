// Steps and questions that the page tests share.
import json
import test_tabs { BrowserTab, css, open_tab }
import ../rules/box { RecipeBox }

pub fn open_box(box: RecipeBox) -> BrowserTab {
  tab = open_tab("/")
  tab.store(:unsent, "recipe-box", json.encode(box))
  tab.reload()
  tab
}

pub fn go_to_recipe(tab: BrowserTab, name: Str) {
  tab.click("Recipes")
  tab.click(name)
}

pub fn open_recipe(name: Str) -> BrowserTab {
  tab = open_tab("/")
  tab.click(name)
  tab
}

pub fn ranges(tab: BrowserTab) -> List<Text> { tab.texts(css(".line .range")) }
pub fn suggestions(tab: BrowserTab) -> List<Text> { tab.texts(css(".line .next strong")) }

// For each line whose notes disagree, how many of them the leading range fits, and the other
// weights.
pub fn small_print(tab: BrowserTab) -> List<Text> { tab.texts(css(".line .next small")) }

pub fn problem(tab: BrowserTab) -> Text { tab.texts(css("form .alert")).join("") }

// Adds a note to the attempt that's being entered. The new row's name field has the focus.
pub fn add_tasting(tab: BrowserTab, words: Str, taster: Str, verdict: Str) {
  tab.click("{verdict}: {words}")
  tab.type(css(":focus"), taster)
  tab.press("tab")
}

// Enters an attempt with one weight and one note, from the recipe's screen.
pub fn cook(tab: BrowserTab, words: Str, grams: Str, taster: Str, verdict: Str) {
  tab.click("Note an attempt")
  tab.type("Grams for {words}", grams)
  add_tasting(tab, words, taster, verdict)
  tab.click("Save attempt")
}

// Presses each of these in the menu of an open recipe.
pub fn tick(tab: BrowserTab, names: [Text]) {
  tab.click("Cooking for")
  for name in names { tab.click(name) }
  if tab.count(css("[role=menu]")) > 0 { tab.press("escape") }
}

pub fn open_measure(name: Str) -> BrowserTab {
  tab = open_tab("/measures")
  tab.click(name)
  tab
}

// Enters a weighing, from the measure's screen.
pub fn weigh(tab: BrowserTab, portion: Str, ingredient: Str, grams: Str) {
  tab.click("Weigh it")
  tab.type("Filled with", ingredient)
  tab.type("How many", portion)
  tab.type("Weight", grams)
  tab.click("Save weighing")
}
