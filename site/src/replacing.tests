// Every box numbers its cards from 1, so after another tab has replaced the box, a number that this
// tab is still holding may belong to some other card.
import test_tabs { BrowserTab, css, open_tab }
import ./views/helpers { weigh }

with test_tabs

// Empties the box, and writes down one recipe. Whichever it is, its cards have the same numbers.
fn start_over(tab: BrowserTab, name: Str, words: Str) {
  tab.click("Backup")
  tab.click("Empty the box")
  tab.click("Replace the box")
  tab.click("Write down a recipe")
  tab.type("Her name for it", name)
  tab.type("Her words, line 1", words)
  tab.click("Save recipe")
}

const sauce = "một chén nước mắm"

test "Undo doesn't put a bowl of fish sauce into another box as a pinch of pepper" {
  (tab, other) = (open_tab("/"), open_tab("/"))
  start_over(tab, "Cá kho", sauce)
  tab.click("chén")
  weigh(tab, "1", "nước mắm", "280")
  tab.click("Remove: weighing, 280 g")
  start_over(other, "Cháo", "một nhúm tiêu")
  tab.click("Undo")
  expect other.texts(css(".line .range")).is_empty()
}
