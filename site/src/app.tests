// What has to hold on every screen.
import test_tabs { css }
import ./views/helpers { open_recipe }

with test_tabs

test "random clicking and typing never makes the page panic" {
  set_time_limit(4m)
  tab = open_recipe("Canh chua cá lóc")
  tab.click(each("Edit", "Edit attempt 2", "nắm me", "Ingredients", "2 ×"))
  tab.run_random_steps(60)
}

test "every screen fits a small phone" {
  set_time_limit(2m)
  tab = open_recipe("Canh chua cá lóc")
  tab.resize(340, 700)
  for link in [
    "2 ×", "Edit attempt 2", "Cancel", "Edit", "Cancel", "nắm me", "Measures", "Ingredients",
    "Backup", "Recipes",
  ] {
    tab.click(link)
    expect not tab.overflows_horizontally(css("html"))
  }
}
