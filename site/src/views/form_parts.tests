// What every form has to do, so that nothing that's typed into one is lost by accident.
import test_tabs { BrowserTab, css, open_tab }
import ./helpers { problem, start_again }

with test_tabs

// `way` has what's pressed to reach the form, in the example box.
table Form       | way: Str                              | field: Str          | saves: Str {
  new_recipe     | "Recipes/Write down a recipe"         | "Her name for it"   | "recipe"
  recipe         | "Recipes/Cháo gà/Edit"                | "In English"        | "recipe"
  new_attempt    | "Recipes/Cháo gà/Note an attempt"     | "How did it go?"    | "attempt"
  attempt        | "Recipes/Nước mắm pha/Edit attempt 1" | "How did it go?"    | "attempt"
  new_measure    | "Measures/Add a measure"              | "Her name for it"   | "measure"
  measure        | "Measures/chén xanh/Edit"             | "Its story"         | "measure"
  weighing       | "Measures/chén xanh/Weigh it"         | "How it was filled" | "weighing"
  new_ingredient | "Ingredients/Add an ingredient"       | "Her name for it"   | "ingredient"
  ingredient     | "Ingredients/Edit đường"              | "In English"        | "ingredient"
}

fn Form.open(self) -> BrowserTab {
  tab = open_tab("/backup")
  for label in @way.split('/') { tab.click(label) }
  tab
}

test "every form asks before Back leaves it, but only once something has been typed" {
  set_time_limit(2m)
  (form, is_typed_in) = (each(Form.all), each(true, false))
  tab = form.open()
  if is_typed_in { tab.type(form.field, "Của mẹ") }
  tab.set_allowed(:dialogs, false)
  tab.back()
  expect tab.is_visible("Save {form.saves}") == is_typed_in
}

test "no form loses its typing to Escape or Cancel without a yes, and none asks if there's none" {
  set_time_limit(2m)
  (form, is_typed_in) = (each(Form.all), each(true, false))
  tab = form.open()
  is_dialog = tab.count(css("dialog")) == 1
  is_by_escape = is_dialog and each(true, false)
  if is_typed_in { tab.type(form.field, "Của mẹ") }

  // A form that's a whole screen asks in the browser's pop-up.
  for says_yes in [false, true] {
    tab.set_allowed(:dialogs, says_yes)
    if is_by_escape { tab.press("escape") } else { tab.click("Cancel") }
    if not is_typed_in { break }

    expect not is_dialog or tab.is_visible("Leave without saving?")
    if is_dialog {
      tab.click(if says_yes { "Leave" } else { "Keep typing" })
    }

    expect says_yes or tab.value(form.field) == "Của mẹ"
  }

  expect not tab.is_visible("Save {form.saves}") and tab.count(css("dialog")) == 0
  expect tab.stored(:unsent, "recipe-box") is none
}

test "a card that another tab removes is added again by saving twice, and by no less" {
  (form, address, shown) = each(
    (Form.recipe, "/", "Cháo gà"),
    (Form.measure, "/measures", "chén xanh"),
    (Form.ingredient, "/ingredients", "đường"),
  )
  (tab, other) = (form.open(), open_tab("/backup"))
  tab.type(form.field, "Của mẹ")
  start_again(other)
  other.visit(address)
  tab.click("Save {form.saves}")
  expect problem(tab).contains("removed in another tab") and not other.is_visible(shown)
  tab.click("Save {form.saves}")
  expect other.is_visible(shown) and not tab.is_visible("Save {form.saves}")
}

test "a form that has no typing goes with its card" {
  form =
    each(Form.recipe, Form.new_attempt, Form.attempt, Form.measure, Form.weighing, Form.ingredient)
  (tab, other) = (form.open(), open_tab("/backup"))
  start_again(other)
  expect not tab.is_visible("Save {form.saves}")
}

test "every form keeps what's typed when another tab removes all that it's about" {
  set_time_limit(2m)
  form = each(Form.all)
  (tab, other) = (form.open(), open_tab("/backup"))
  tab.type(form.field, "Của mẹ")
  start_again(other)
  expect tab.is_visible("Save {form.saves}") and tab.value(form.field) == "Của mẹ"
}

test "an attempt or a weighing can't be saved once what it belongs to has gone, however often it's tried" {
  (form, owner) =
    each((Form.new_attempt, "recipe"), (Form.attempt, "recipe"), (Form.weighing, "measure"))
  (tab, other) = (form.open(), open_tab("/backup"))
  tab.type(form.field, "Của mẹ")
  start_again(other)
  for _ in 0..2 {
    tab.click("Save {form.saves}")
    expect problem(tab)
      == "This can't be saved, because its {owner} has been removed in another tab."
  }
}
