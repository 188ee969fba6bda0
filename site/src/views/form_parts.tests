// What every form has to do, so that nothing that's typed into one is lost by accident.
import test_tabs { css }
import ./forms { Form }

with test_tabs

test "every form asks before Back leaves it, but only once something has been typed" {
  set_time_limit(2m)
  (form, is_typed_in) = (each(Form.all), each(true, false))
  tab = form.open()
  if is_typed_in { tab.type(form.field, "Của mẹ") }
  tab.set_allowed(:dialogs, false)
  tab.back()
  expect tab.is_visible("Save {form.saves}") == is_typed_in
}

test "no form loses its typing to Escape or Cancel without a yes, and none asks if there's none" {
  set_time_limit(2m)
  (form, is_typed_in) = (each(Form.all), each(true, false))
  tab = form.open()
  is_dialog = tab.count(css("dialog")) == 1
  is_by_escape = is_dialog and each(true, false)
  if is_typed_in { tab.type(form.field, "Của mẹ") }

  // A form that's a whole screen asks in the browser's pop-up.
  for says_yes in [false, true] {
    tab.set_allowed(:dialogs, says_yes)
    if is_by_escape { tab.press("escape") } else { tab.click("Cancel") }
    if not is_typed_in { break }

    expect not is_dialog or tab.is_visible("Leave without saving?")
    if is_dialog {
      tab.click(if says_yes { "Leave" } else { "Keep typing" })
    }

    expect says_yes or tab.value(form.field) == "Của mẹ"
  }

  expect not tab.is_visible("Save {form.saves}") and tab.count(css("dialog")) == 0
  expect tab.stored(:unsent, "recipe-box") is none
}
