// Steps and questions that the page tests share.
import test_tabs { BrowserTab, css, open_tab }

pub fn go_to_recipe(tab: BrowserTab, name: Str) {
  tab.click("Recipes")
  tab.click(name)
}

pub fn open_recipe(name: Str) -> BrowserTab {
  tab = open_tab("/")
  tab.click(name)
  tab
}

pub fn ranges(tab: BrowserTab) -> List<Text> { tab.texts(css(".line .range")) }
pub fn suggestions(tab: BrowserTab) -> List<Text> { tab.texts(css(".line .next strong")) }
