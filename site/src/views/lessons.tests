import test_tabs { css }
import ./helpers { cook, open_recipe }

with test_tabs

test "saving an attempt says what changed and where, until that's no longer true" {
  tab = open_recipe("Canh chua cá lóc")
  cook(tab, "một vá nước mắm", "60", "Ba", "too much")
  expect tab.texts(css(".lessons p"))
    == ["một vá nước mắm was over 48 g, and is now 48–60 g. That also updates Chè đậu xanh."]
  tab.click("Remove attempt 1")
  expect tab.count(css(".lessons")) == 0
}

test "an attempt that adds nothing new says so" {
  tab = open_recipe("Canh chua cá lóc")
  cook(tab, "một vá nước mắm", "30", "Ba", "too little")
  expect tab.has_text(css(".lessons"), "no range has changed")
}

test "an attempt that starts a disagreement says so" {
  tab = open_recipe("Canh chua cá lóc")
  cook(tab, "một vá nước mắm", "48", "Dì Tư", "just right")
  expect tab.texts(css(".lessons strong, .lessons .tag"))
    == ["43–48 g or over 48 g", "Notes disagree"]
}
