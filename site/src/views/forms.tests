// Every form in the page, for the tests that go through them all.
import test_tabs { BrowserTab, open_tab }

// `way` has what's pressed to reach the form, in the example box.
pub table Form   | way: Str                              | field: Str          | saves: Str {
  new_recipe     | "Recipes/Write down a recipe"         | "Her name for it"   | "recipe"
  recipe         | "Recipes/Cháo gà/Edit"                | "In English"        | "recipe"
  new_attempt    | "Recipes/Cháo gà/Note an attempt"     | "How did it go?"    | "attempt"
  attempt        | "Recipes/Nước mắm pha/Edit attempt 1" | "How did it go?"    | "attempt"
  new_measure    | "Measures/Add a measure"              | "Her name for it"   | "measure"
  measure        | "Measures/chén xanh/Edit"             | "Its story"         | "measure"
  weighing       | "Measures/chén xanh/Weigh it"         | "How it was filled" | "weighing"
  new_ingredient | "Ingredients/Add an ingredient"       | "Her name for it"   | "ingredient"
  ingredient     | "Ingredients/Edit đường"              | "In English"        | "ingredient"
}

pub fn Form.open(self) -> BrowserTab {
  tab = open_tab("/backup")
  for label in @way.split('/') { tab.click(label) }
  tab
}
