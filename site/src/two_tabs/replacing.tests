// Every box numbers its entries from 1, so after another tab has replaced the box, a number that
// this tab is still holding may belong to some other entry.
import test_tabs { css, open_tab }
import ../example { example_box }
import ../views/helpers { cook, measure_address, open_recipe, start_again, weigh, write_down }

with test_tabs

// An empty box gives this line the same numbers as any other first line.
const sauce = "một chén nước mắm"

test "Undo doesn't put a bowl of fish sauce into another box as a pinch of pepper" {
  (tab, other) = (open_tab("/"), open_tab("/"))
  start_again(tab)
  write_down(tab, "Cá kho", [sauce])
  tab.click("chén")
  weigh(tab, "1", "nước mắm", "280")
  tab.click("Remove: weighing, 280 g")
  start_again(other)
  write_down(other, "Cháo", ["một nhúm tiêu"])
  tab.click("Undo")
  expect other.texts(css(".line .range")).is_empty()
}

// Each is started by pressing the labels in `way`, and finished by pressing `button`.
table Pending | way: Str                    | field: Str       | button: Str {
  undo        | "Remove attempt 1"          | ""               | "Undo"
  removal     | "Remove Cá kho"             | ""               | "Remove"
  recipe      | "Edit"                      | "In English"     | "Save recipe"
  new_attempt | "Note an attempt"           | "How did it go?" | "Save attempt"
  attempt     | "Edit attempt 1"            | "How did it go?" | "Save attempt"
  measure     | "chén/Edit"                 | "In English"     | "Save measure"
  weighing    | "chén/Weigh it"             | "Weight"         | "Save weighing"
  ingredient  | "Ingredients/Edit nước mắm" | "In English"     | "Save ingredient"
}

test "nothing that was started in one box touches an entry of the box that replaces it" {
  set_time_limit(2m)
  pending = each(Pending.all)
  (tab, other) = (open_tab("/backup"), open_tab("/backup"))
  start_again(tab)
  write_down(tab, "Cá kho", [sauce])
  cook(tab, sauce, "280", "Ba", "just right")
  for label in pending.way.split('/') { tab.click(label) }
  if pending == :weighing { tab.type("Filled with", "tiêu") }
  if not pending.field.is_empty() { tab.type(pending.field, "280") }

  start_again(other)
  write_down(other, "Cháo", ["một nhúm tiêu"])
  before = other.texts(css("main"))
  for _ in 0..2 {
    if tab.is_visible(pending.button) { tab.click(pending.button) }
  }

  expect other.texts(css("main")) == before
}

test "Undo doesn't overwrite an entry in a box that another tab has put in this one's place" {
  (address, name, remove) = each(
    ("/", "Thịt kho trứng", "Remove attempt 1"),
    ("/measures", "chén xanh", "Remove: weighing, 235 g"),
  )
  (tab, other) = (open_tab(address), open_tab("/backup"))
  tab.click(name)
  tab.click(remove)
  start_again(other, "Open the example")
  other.visit(measure_address(example_box(), "chén xanh"))
  other.click("Set aside: weighing, 235 g")
  other.click("Set aside: Ba, 100 g")
  tab.click("Undo")
  expect other.count(css(".rung.set-aside")) == 2
  expect tab.is_visible(
    "That couldn't be undone, because the box has been replaced in another tab."
  )
}

test "every screen survives the box being emptied in another tab" {
  set_time_limit(4m)
  tab = open_recipe("Canh chua cá lóc")
  tab.click(
    each(
      "Edit",
      "Edit attempt 1",
      "Note an attempt",
      "the ladle",
      "nắm me",
      "Recipes",
      "Measures",
      "Ingredients",
      "2 ×",
    )
  )
  other = open_tab("/backup")
  start_again(other)
  expect not tab.screen().contains("nước mắm")
}
