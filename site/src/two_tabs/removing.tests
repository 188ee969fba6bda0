// Another tab removes what a form in this one is about.
import test_tabs { css, open_tab }
import ../views/forms { Form }
import ../views/helpers { open_recipe, problem, start_again }

with test_tabs

test "a form that has no typing goes with its entry" {
  form =
    each(Form.recipe, Form.new_attempt, Form.attempt, Form.measure, Form.weighing, Form.ingredient)
  (tab, other) = (form.open(), open_tab("/backup"))
  start_again(other)
  expect not tab.is_visible("Save {form.saves}")
}

test "every form keeps what's typed when another tab removes all that it's about" {
  set_time_limit(2m)
  form = each(Form.all)
  (tab, other) = (form.open(), open_tab("/backup"))
  tab.type(form.field, "Của mẹ")
  start_again(other)
  expect tab.is_visible("Save {form.saves}") and tab.value(form.field) == "Của mẹ"
}

test "an entry that another tab removes is added again by saving twice, and by no less" {
  (form, address, shown) = each(
    (Form.recipe, "/", "Cháo gà"),
    (Form.measure, "/measures", "chén xanh"),
    (Form.ingredient, "/ingredients", "đường"),
  )
  (tab, other) = (form.open(), open_tab("/backup"))
  tab.type(form.field, "Của mẹ")
  start_again(other)
  other.visit(address)
  tab.click("Save {form.saves}")
  expect problem(tab).contains("removed in another tab") and not other.is_visible(shown)
  tab.click("Save {form.saves}")
  expect other.is_visible(shown) and not tab.is_visible("Save {form.saves}")
}

test "what's typed into an attempt outlasts its removal in another tab, and can be saved" {
  (tab, other) = (open_recipe("Nước mắm pha"), open_recipe("Nước mắm pha"))
  tab.click("Edit attempt 1")
  tab.type("How did it go?", "Ba cried.")
  other.click("Remove attempt 1")
  expect tab.is_visible("Save attempt")
  tab.click("Save attempt")
  expect problem(tab).contains("removed in another tab") and other.count(css(".attempt")) == 0
  tab.click("Save attempt")
  expect other.texts(css(".remark, .tasting")) == ["Ba cried.", "just right Dì Tư Đó, vậy đó!"]
}

test "an attempt or a weighing can't be saved once what it belongs to has gone, however often it's tried" {
  (form, owner) =
    each((Form.new_attempt, "recipe"), (Form.attempt, "recipe"), (Form.weighing, "measure"))
  (tab, other) = (form.open(), open_tab("/backup"))
  tab.type(form.field, "Của mẹ")
  start_again(other)
  for _ in 0..2 {
    tab.click("Save {form.saves}")
    expect problem(tab)
      == "This can't be saved, because its {owner} has been removed in another tab."
  }
}

test "a row whose line another tab removes keeps its typing, and says why it can't be saved" {
  (tab, other) = (open_recipe("Cháo gà"), open_recipe("Cháo gà"))
  tab.click("Note an attempt")
  tab.type("Grams for hai nhúm muối", "2")
  tab.type("How did it go?", "Well")
  other.click("Edit")
  other.click("Remove line 4")
  other.click("Save recipe")
  tab.click("Save attempt")
  expect tab.value("Grams for hai nhúm muối") == "2" and tab.count(css(".weight small")) == 1
  tab.type("Grams for hai nhúm muối", "")
  tab.click("Save attempt")
  expect other.texts(css(".remark")) == ["Well"]
}
