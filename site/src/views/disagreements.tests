import test_tabs { BrowserTab, css, open_tab }
import ./helpers { cook, go_to_recipe, open_recipe, ranges, small_print, suggestions }

with test_tabs

fn side(tab: BrowserTab, number: Int) -> List<Text> {
  tab.texts(css(".side-column:nth-child({number}) h3, .side-column:nth-child({number}) .claim"))
}

test "each side of a disagreement has its range and its notes" {
  tab = open_tab("/disagreements")
  expect side(tab, 1) == ["36–44 g", "Ba · 40 g just right", "Anh Minh · 65 g too much"]
  expect side(tab, 2) == ["65–72 g", "Dì Tư · 65 g just right"]
  expect tab.texts(css("nav .count")) == ["1"]
}

test "the sides are beside each other, even on a phone" {
  tab = open_tab("/disagreements")
  tab.resize(390, 800)
  (left, right) = (
    tab.bounding_box(css(".side-column:first-child")),
    tab.bounding_box(css(".side-column:last-child")),
  )
  expect left.y == right.y and left.x + left.width <= right.x and right.x + right.width <= 390.0
}

test "a conflict between two dishes is pointed out in a third that uses the same spoon" {
  tab = open_recipe("Canh chua cá lóc")
  cook(tab, "hai muỗng canh đường", "36", "Cậu Út", "too little")
  go_to_recipe(tab, "Nước mắm pha")
  expect side(tab, 1) == ["11–21 ml", "Ba · 54 g too much"]
  expect side(tab, 2) == ["over 21 ml", "Cậu Út · 36 g too little"]
  expect suggestions(tab)[3] == "64 g" and small_print(tab) == ["fits 2 of 3 notes", "or 106 g"]
  expect tab.texts(css("nav .count")) == ["2"]
}

test "every disagreement is shown with all of its sides, on just the screens that it bears on" {
  ladle = "một vá nước mắm"
  tab = open_recipe("Canh chua cá lóc")
  for verdict in ["too little", "just right", "too much"] {
    cook(tab, ladle, "120", "Cậu Út", verdict)
  }

  tamarind: List<Text> = ["36–44 g", "65–72 g"]
  ladles: List<Text> = ["40–100 ml", "about 100 ml", "over 100 ml"]
  expect tab.texts(css(".side-column h3")) == tamarind + ladles
  tab.click(css("nav a[href='/disagreements']"))
  expect tab.texts(css(".side-column h3")) == tamarind + ladles
  tab.click("vá")
  expect tab.texts(css(".side-column .claim"))
    == ["Cậu Út · 120 g too much", "Cậu Út · 120 g just right", "Cậu Út · 120 g too little"]
  tab.visit("/measures")
  tab.click("nắm")
  expect tab.texts(css(".side-column h3")) == tamarind
  go_to_recipe(tab, "Chè đậu xanh")
  expect tab.texts(css(".side-column h3")) == ladles

  // It has a handful too, but not of tamarind.
  go_to_recipe(tab, "Bánh xèo")
  expect tab.count(css(".side-column")) == 0
}

test "a new attempt is offered a weight for each side" {
  tab = open_recipe("Canh chua cá lóc")
  tab.click("Note an attempt")
  expect tab.texts(css(".trial-row:first-child .link")) == ["Use 40 g", "Use 65 g"]
}

test "a note that's set aside is kept, and can be counted again" {
  tab = open_recipe("Canh chua cá lóc")
  tab.click("Set aside: Dì Tư, 65 g")
  expect ranges(tab)[0] == "36–44 g" and tab.count(css(".disagreement")) == 0
  tab.click("Edit attempt 2")
  tab.click("Save attempt")
  expect tab.texts(css(".tasting"))[0] == "just right Dì Tư Chị Ba nấu chua vậy đó. (set aside)"

  tab.click("Disagreements")
  expect tab.is_visible("No notes disagree at the moment.")
  tab.click("Count again: Dì Tư, 65 g")
  expect side(tab, 2) == ["65–72 g", "Dì Tư · 65 g just right"]
}

test "a note that's set aside stays so when its weight is corrected" {
  (salt, figures) = ("hai nhúm muối", css(".line:nth-child(4) .known .row > *"))
  tab = open_recipe("Cháo gà")
  cook(tab, salt, "2", "Ba", "just right")
  tab.click("a pinch")
  tab.click("Set aside: Ba, 2 g")
  go_to_recipe(tab, "Cháo gà")
  tab.click("Edit attempt 1")
  tab.type("Grams for {salt}", "3")
  tab.click("Save attempt")
  expect tab.texts(figures) == ["No notes yet"]
  tab.visit("/disagreements")
  tab.click("Count again: Ba, 3 g")
  go_to_recipe(tab, "Cháo gà")
  expect tab.texts(figures) == ["2.7–3.3 g", "Close"]
}
