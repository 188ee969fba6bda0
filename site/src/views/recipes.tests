import test_tabs { css, open_tab }

with test_tabs

test "a first visit shows the example's recipes, and how close each one is" {
  tab = open_tab("/")
  expect tab.texts(css(".tile h2"))
    == ["Thịt kho trứng", "Canh chua cá lóc", "Nước mắm pha", "Cháo gà", "Bánh xèo", "Chè đậu xanh"]

  // The bowl, the tin and a handful of bean sprouts are close, and nothing else is.
  expect tab.texts(css(".tile small")) == [
    "2 of 4 close", "1 of 4 close", "3 of 4 close", "2 of 4 close", "4 of 5 close", "2 of 4 close",
  ]
}

test "an unknown address leads back to the recipes" {
  tab = open_tab("/nowhere")
  tab.click("Back to the recipes")
  expect tab.count(css(".tile")) == 6
}
