// Steps and questions for the tests of a line in the recipe form.
import test_tabs { BrowserTab, css }
import ../rules/entries { Measure }
import ../rules/fixtures { water_box }
import ../rules/portion { whole }
import ./helpers { open_box }

pub fn parts(tab: BrowserTab, line: Int = 1) -> Text {
  ["How many", "Measure", "Ingredient"].map(field => tab.value("{field}, line {line}")).join(" | ")
}

pub fn hint_under(tab: BrowserTab, line: Int = 1) -> Text { tab.texts(css(".hint"))[line - 1] }

pub fn warnings(tab: BrowserTab) -> List<Text> { tab.texts(css(".left-out")) }

// Its one recipe has the line "tám chén nước", and its bowl holds 240 g of water.
pub fn open_eight_bowls() -> BrowserTab {
  open_box(water_box(Measure { name: "chén", english: "bowl" }, [("tám chén nước", 8 * whole)]))
}

pub fn reword_eight_bowls(words: Str) -> BrowserTab {
  tab = open_eight_bowls()
  tab.click("Cháo")
  tab.click("Edit")
  tab.type("Her words, line 1", words)
  tab
}
