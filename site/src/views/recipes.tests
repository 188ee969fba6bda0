import test_tabs { css, open_tab }

with test_tabs

test "a first visit shows the example's recipes, and how close each one is" {
  tab = open_tab("/")
  expect tab.texts(css(".tile h2"))
    == ["Thịt kho trứng", "Canh chua cá lóc", "Nước mắm pha", "Cháo gà", "Bánh xèo", "Chè đậu xanh"]

  // The bowl, the tin and a handful of bean sprouts are close, and nothing else is.
  expect tab.texts(css(".tile small")) == [
    "2 of 4 close", "1 of 4 close", "3 of 4 close", "2 of 4 close", "4 of 5 close", "2 of 4 close",
  ]
}

test "a card shows its first measured lines in grams" {
  tab = open_tab("/")
  expect tab.texts(css(".tile .figure"))[..6]
    == ["137–148 g", "28–54 g", "686–740 g", "disputed", "over 48 g", "18.7–36 g"]
}

test "an unknown address leads back to the recipes" {
  tab = open_tab("/nowhere")
  tab.click("Back to the recipes")
  expect tab.count(css(".tile")) == 6
}

test "a search without accents shows what it found with them" {
  tab = open_tab("/")
  tab.type("Search the recipes", "dung day nap")
  expect tab.texts(css(".tile h2")) == ["Thịt kho trứng"]
  expect tab.texts(css("mark")) == ["đừng", "đậy", "nắp"]
}

test "marking a match leaves her words whole, in the name and in the lines" {
  tab = open_tab("/")
  tab.type("Search the recipes", each("thit TRUNG eggs mam", "thịt trứng eggs ma\u{306}\u{301}m"))
  expect tab.texts(css(".tile hgroup > *")) == ["Thịt kho trứng", "Braised pork and eggs"]
  expect tab.texts(css(".tile hgroup mark")) == ["Thịt", "trứng", "eggs"]
  expect tab.texts(css(".tile .hers"))[0] == "Ướp thịt với nước mắm, để đó đi chợ về là vừa."
}

test "a search finds ingredients in English, and puts a matching name first" {
  tab = open_tab("/")
  tab.type("Search the recipes", "fish")
  expect tab.count(css(".tile")) == 3 and tab.texts(css(".tile h2"))[0] == "Canh chua cá lóc"
  tab.type("Search the recipes", "pizza")
  expect tab.is_visible("No recipe mentions “pizza”.")
}

test "punctuation round a word doesn't spoil a search" {
  tab = open_tab("/")
  for (query, name) in [
    ("kho, trung", "Thịt kho trứng"), ("thit kho?", "Thịt kho trứng"), ("(banh xeo)", "Bánh xèo"),
  ] {
    tab.type("Search the recipes", query)
    expect tab.texts(css(".tile h2")) == [name]
  }

  expect tab.texts(css(".tile h2 mark")) == ["Bánh", "xèo"]
  tab.type("Search the recipes", "?")
  expect tab.count(css(".tile")) == 6 and tab.count(css("mark")) == 0
}
