// Which parts of a line follow its words, and what the form asks her to check when they change.
import random
import test_tabs { css }
import ../rules/entries { Measure }
import ../rules/fixtures { water_box }
import ../rules/phrase { Parts }
import ../rules/recipe_draft { LineDraft, RecipeDraft }
import ./helpers { open_box, open_recipe, ranges, start_recipe, suggestions }
import ./line_helpers { hint_under, parts, reword_eight_bowls }

with test_tabs

fn check_all(portion: Str, measure: Str, ingredient: Str) -> Text {
  "The words have changed. How many is {portion}, Measure is “{measure}” and Ingredient is “{ingredient}”. Check them."
}

const part_labels: List<Text> = ["How many", "Measure", "Ingredient"]

// New lines.

test "a part that's corrected by hand isn't guessed again" {
  tab = start_recipe("Chè", "một chén xanh")
  tab.type("How many, line 1", "3/4")
  tab.type("Her words, line 1", "một chén xanh đường")
  expect tab.value("How many, line 1") == "3/4" and tab.value("Ingredient, line 1") == "đường"
}

test "a correction lasts though the guess agrees with it for a keystroke" {
  tab = start_recipe("Chè", "một muỗng cà phe đường")
  tab.type("Measure, line 1", "muỗng cà phê")
  for words in ["một muỗng cà phê đường", "một muỗng cà đường", "một muỗng đường"] {
    tab.type("Her words, line 1", words)
  }

  expect parts(tab) == "1 | muỗng cà phê | đường"
}

test "a part that's changed and changed back still follows her words, but the line is pointed out" {
  tab = start_recipe("Chè", "một chén xanh đường")
  for typed in ["2", "1"] { tab.type("How many, line 1", typed) }
  tab.type("Her words, line 1", "ba chén xanh đường")
  expect parts(tab) == "3 | chén xanh | đường"
  expect hint_under(tab) == check_all("3", "chén xanh", "đường")
  tab.click("Save recipe")
  expect suggestions(tab) == ["605 g"]
}

test "a corrected part stays behind, and is pointed out, though her words agreed with it once" {
  tab = start_recipe("Chè", "một chén xanh đường")
  tab.type("How many, line 1", "2")
  for words in ["hai chén xanh đường", "ba chén xanh đường"] {
    tab.type("Her words, line 1", words)
  }

  expect parts(tab) == "2 | chén xanh | đường"
  expect hint_under(tab) == check_all("2", "chén xanh", "đường")
  tab.click("Save recipe")
  expect suggestions(tab) == ["405 g"]
}

test "a new line that's reworded is pointed out only if it has been corrected" {
  tab = start_recipe("Chè", "lưng chén xanh đường")
  tab.type("How many, line 1", "3/4")
  expect hint_under(tab) == ""
  tab.type("Her words, line 1", "hai chén xanh đường")
  expect hint_under(tab) == check_all("3/4", "chén xanh", "đường")
  expect tab.value("How many, line 1") == "3/4"
  tab.type("How many, line 1", "2")
  expect hint_under(tab) == ""
  tab.click("Add a line")
  tab.type("Her words, line 2", "một chén xanh đường")
  tab.type("Her words, line 2", "hai chén xanh đường")
  expect parts(tab, 2) == "2 | chén xanh | đường" and hint_under(tab, 2) == ""
  tab.click("Save recipe")
  expect suggestions(tab) == ["405 g", "405 g"]
}

// Saved lines.

test "eight bowls that are reworded to four are pointed out, until How many is changed" {
  tab = reword_eight_bowls("bốn chén nước")
  expect hint_under(tab) == "The words have changed, but How many is still 8. Check it."
  tab.type("How many, line 1", "4")
  expect hint_under(tab) == ""
  tab.click("Save recipe")
  expect ranges(tab) == ["912–1008 g"] and suggestions(tab) == ["960 g"]
}

test "a reworded line can be saved with the amount that it had" {
  tab = reword_eight_bowls("bốn chén nước")
  tab.click("Save recipe")
  expect tab.texts(css(".line .hers")) == ["bốn chén nước"] and ranges(tab) == ["1824–2016 g"]
}

test "a part is singled out only if a rewording is about it" {
  tab = reword_eight_bowls("tám chén nước, âm ấm")
  expect hint_under(tab) == check_all("8", "chén", "nước")
  tab.type("Her words, line 1", "tám chén nước mắm")
  expect hint_under(tab) == "The words have changed, but Ingredient is still “nước”. Check it."
}

test "two spoons that are reworded to four are pointed out, though neither can be guessed" {
  (how_many, grams) = each(("4", "55 g"), ("2", "27 g"))
  tab = start_recipe("Chè", "đường: 2 muỗng canh")
  tab.type("How many, line 1", "2")
  tab.type("Ingredient, line 1", "đường")
  tab.click("Save recipe")
  expect suggestions(tab) == ["27 g"]
  tab.click("Edit")
  tab.type("Her words, line 1", "đường: 4 muỗng canh")
  expect hint_under(tab) == check_all("2", "muỗng canh", "đường")
  if how_many != "2" {
    tab.type("How many, line 1", how_many)
    expect hint_under(tab) == ""
  }

  tab.click("Save recipe")
  expect suggestions(tab) == [grams]
}

test "a rewording that the guess can't see is pointed out, until the saved words are put back" {
  (recipe, line, words, how_many, ingredient) = each(
    ("Chè đậu xanh", 2, "non nửa chén xanh đường", "¾", "đường"),
    ("Nước mắm pha", 3, "a blue bowl and a half of water", "1", "nước"),
    ("Cháo gà", 2, "tám chén xanh nước luộc gà", "8", "nước"),
    ("Cháo gà", 2, "tám chén xanh nước, âm ấm", "8", "nước"),
  )
  tab = open_recipe(recipe)
  tab.click("Edit")
  saved = tab.value("Her words, line {line}")
  tab.type("Her words, line {line}", words)
  expect hint_under(tab, line) == check_all(how_many, "chén xanh", ingredient)
  tab.type("Her words, line {line}", saved)
  expect hint_under(tab, line) == ""
}

test "a hint that names a part is enough, and a line with no measure needs none" {
  tab = open_recipe("Cháo gà")
  tab.click("Edit")
  tab.type("Her words, line 2", "bốn chén xanh nước")
  expect hint_under(tab, 2) == "The words have changed, but How many is still 8. Check it."
  tab.type("Her words, line 5", "nửa con gà mái")
  expect hint_under(tab, 5) == "With no measure, it's kept as words alone."
}

test "a line that was saved as words alone is pointed out once it has an amount in it" {
  tab = start_recipe("Bánh flan", "sáu quả trứng")
  tab.click("Save recipe")
  tab.click("Edit")
  tab.type("Her words, line 1", "một chén xanh trứng")
  expect hint_under(tab).starts_with(
    "The words have changed, but How many is still empty, Measure is still empty and Ingredient is still empty. Check them."
  )
}

test "a part that's changed and changed back isn't pointed out, and leaves nothing to save" {
  tab = reword_eight_bowls("bốn chén nước")
  for typed in ["4", "8"] { tab.type("How many, line 1", typed) }
  expect hint_under(tab) == ""
  tab.type("Her words, line 1", "tám chén nước")
  tab.set_allowed(:dialogs, false)
  tab.click("Cancel")
  expect ranges(tab) == ["1824–2016 g"]
}

test "a name that's picked from the list is a change by hand, and stays with a line that's moved" {
  tab = open_recipe("Cháo gà")
  tab.click("Edit")
  tab.type("Her words, line 1", "hai lon sữa bò đường")
  tab.press_in("Ingredient, line 1", "down")
  tab.click(css("[role=option]", text: "bột gạo rice flour"))
  tab.press_in(css(".drafts > li:first-child > button"), "space")
  tab.press("down")
  tab.press("space")
  expect parts(tab, 2) == "½ | lon sữa bò | bột gạo"
  expect hint_under(tab, 2) == "The words have changed, but How many is still ½. Check it."
}

// Each has its guess, worked out by hand.
table Wording | words: Str                  | portion: Str | measure: Str | ingredient: Str {
  eight       | "tám chén xanh nước"        | "8"          | "chén xanh"  | "nước"
  in_english  | "eight blue bowls of water" | "8"          | "chén xanh"  | "nước"
  four        | "bốn chén xanh nước"        | "4"          | "chén xanh"  | "nước"
  vague       | "lưng chén xanh nước mắm"   | ""           | "chén xanh"  | "nước mắm"
  ladles      | "bốn vá nước mắm"           | "4"          | "vá"         | "nước mắm"
  eggs        | "sáu quả trứng"             | ""           | ""           | ""
}

fn Wording.guess(self) -> List<Text> { [@portion, @measure, @ingredient] }

test "whatever a saved line is reworded to, no part changes, and each that's gone stale is named" {
  set_time_limit(2m)
  saved = each(Wording.eight, Wording.vague, Wording.eggs)

  // Its amount may have been corrected before it was saved, and so needn't be the guess.
  var fields = each(Wording.eight, Wording.ladles, Wording.eggs).guess()
  var box = water_box(Measure { name: "chén xanh", english: "the blue bowl" })
  parts = Parts { portion: fields[0], measure: fields[1], ingredient: fields[2] }
  lines = [LineDraft { number: 0, words: saved.words, parts }]
  id = RecipeDraft { name: "Canh", lines }.save_in(edit box, none)
  tab = open_box(box)
  tab.visit("/recipes/{id}/edit")

  // Each round ends with one more part being changed by hand.
  for changed in 0..=3 {
    for written in Wording.all {
      tab.type("Her words, line 1", written.words)
      hint = hint_under(tab)
      for at, label in part_labels {
        guessed = written.guess()[at]
        is_stale = guessed != saved.guess()[at] and guessed != fields[at] and at >= changed
        expect hint.contains("{label} is still") == is_stale
        expect tab.value("{label}, line 1") == fields[at]
      }
    }

    if changed < 3 {
      fields[changed] = "3"
      tab.type("{part_labels[changed]}, line 1", "3")
    }
  }
}

// Some of these are guessed alike, some aren't guessed at all, and two differ only by a space.
const rewordings: List<Text> = [
  "tám chén xanh nước", "tám chén xanh nước ", "tám chén xanh nước luộc gà", "bốn vá nước mắm",
  "lưng chén xanh nước", "non nửa chén xanh nước", "nước: 2 chén xanh", "sáu quả trứng",
]

// This goes by what she did and what's on the screen, and knows nothing of the guess.
test "whatever is typed, an amount that was given for other words is never left unsaid" {
  set_time_limit(2m)
  (is_saved, first) = (each(true, false), each(0, 4, 7))
  var rng = random.new(first)
  var words: Text = rewordings[first]
  tab = start_recipe("Canh", words)
  var given_for: Text? = none
  if is_saved {
    if tab.value("Measure, line 1") != "" { tab.type("How many, line 1", "3") }
    tab.click("Save recipe")
    tab.click("Edit")
    given_for = words
  }

  for step in 0..40 {
    // She begins with a few rewordings, so that a line which is never corrected is tried too.
    if step < 8 or rng.below(3) > 0 {
      before = parts(tab)
      words = rewordings[rng.below(rewordings.size)]
      tab.type("Her words, line 1", words)
      if is_saved { expect parts(tab) == before }
    } else {
      field = "{part_labels[rng.below(3)]}, line 1"
      tab.type(field, if tab.value(field) != "" and rng.below(3) == 0 { "" } else { "1{step}" })
      given_for = words
    }

    fields = part_labels.map(label => tab.value("{label}, line 1"))
    is_stale = given_for is some(earlier) and earlier != words and fields[1] != ""
    hint = hint_under(tab)
    if hint.contains(" is still ") {
      expect is_saved and not hint.contains("The words have changed.")
    } else {
      expect hint.contains("The words have changed.") == is_stale
      if is_stale { expect fields.all(held => hint.contains(held)) }
    }
  }
}
