// The hint on words that the guess left out. rewording.tests has the reminders.
import test_tabs { css }
import ./helpers { ranges, start_recipe }
import ./line_helpers { hint_under, parts, warnings }

with test_tabs

test "words that the guess leaves out are named, and the line can still be saved" {
  check = "Check the measure and ingredient."
  tab = start_recipe("Canh", "một chén xanh nước dùng")
  expect parts(tab) == "1 | chén xanh | nước"
  expect warnings(tab) == ["The guess left out “dùng”. {check}"]
  tab.type("Her words, line 1", "half the blue bowl of rice vinegar")
  expect warnings(tab) == ["The guess left out “vinegar”. {check}"]
  tab.type("Her words, line 1", "a pinch of freshly ground pepper flakes")
  expect warnings(tab) == ["The guess left out “freshly ground” and “flakes”. {check}"]
  tab.type("Her words, line 1", "nửa chén xanh nước mắm ngon")
  expect warnings(tab) == ["The guess left out “ngon”. {check}"]
  tab.click("Save recipe")
  expect ranges(tab) == ["137–148 g"]
  tab.click("Edit")
  tab.type("Her words, line 1", "nửa chén xanh nước mắm ngon nhất")
  expect warnings(tab).is_empty()
}

test "a left-out word is named until a correction puts it back" {
  tab = start_recipe("Canh", "half the blue bowl of rice vinegar")
  tab.type("Ingredient, line 1", "bột gạo")
  expect warnings(tab).size == 1
  tab.type("Ingredient, line 1", each("rice vinegar", "giấm"))
  expect warnings(tab).is_empty()
  tab.type("Her words, line 1", "half the blue bowl of rice vinegar warmed")
  expect warnings(tab).size == 1
}

test "advice, the portion and little words aren't named as left out" {
  words = each(
    "ba muỗng canh đường, thắng cho vàng",
    "chén xanh rưỡi nước",
    "half the blue bowl of fish sauce",
  )
  expect start_recipe("Canh", words).texts(css(".hint")) == [""]
}

test "an English and a half isn't read, and hồng isn't a color, so each is named as left out" {
  (words, left_out) =
    each(("a blue bowl and a half of water", "and half"), ("một chén xanh hồng nước", "hồng"))
  tab = start_recipe("Canh", words)
  expect parts(tab) == "1 | chén xanh | nước"
  expect hint_under(tab) == "The guess left out “{left_out}”. Check the measure and ingredient."
}
