import random
import test_tabs { BrowserTab, css, open_tab }
import ../rules/box { RecipeBox }
import ../rules/cards { Measure }
import ../rules/fixtures { water_box }
import ../rules/phrase { Parts }
import ../rules/portion { whole }
import ../rules/recipe_draft { LineDraft, RecipeDraft }
import ./helpers {
  cook, go_to_recipe, open_box, open_measure, open_recipe, problem, ranges, start_recipe,
  suggestions, type_recipe, weigh, write_down,
}

with test_tabs

fn parts(tab: BrowserTab, line: Int = 1) -> Text {
  ["How many", "Measure", "Ingredient"].map(field => tab.value("{field}, line {line}")).join(" | ")
}

fn warnings(tab: BrowserTab) -> List<Text> { tab.texts(css(".left-out")) }

test "a new recipe has grams at once for a measure that's known" {
  tab = start_recipe("Cá kho", "half the blue bowl of fish sauce")
  tab.press("enter")
  expect tab.is_focused("Her words, line 2")
  tab.type("Her words, line 2", "hai ly nước dừa")
  tab.click("Add a line")
  expect tab.texts(css(".hint"))[1] == "“ly” is a new measure."
  tab.click("Save recipe")
  expect ranges(tab) == ["137–148 g"] and tab.count(css(".line")) == 2
  tab.click("Measures")
  expect tab.texts(css(".tile h2")).last() == "ly"
}

test "a teaspoon and a soup spoon each have their own notes" {
  (sauce, salt) = ("hai muỗng canh nước mắm", "một muỗng cà phê muối")
  tab = open_tab("/")
  tab.click("Start your own")
  tab.click("Replace the box")
  type_recipe(tab, "Cá kho", [sauce, salt])
  expect parts(tab) == "2 | muỗng canh | nước mắm" and parts(tab, 2) == "1 | muỗng cà phê | muối"
  tab.click("Save recipe")
  cook(tab, sauce, "36", "Ba", "just right")
  expect ranges(tab) == ["32–40 g"] and tab.texts(css(".line .tag")) == ["Close", "No notes yet"]
  cook(tab, salt, "6", "Ba", "just right")
  expect ranges(tab) == ["32–40 g", "5.4–6.6 g"]
  tab.click("Disagreements")
  expect tab.is_visible("No notes disagree at the moment.")
}

test "a small blue bowl isn't given the blue bowl's grams" {
  tab = start_recipe("Chè", "một chén xanh nhỏ đường")
  expect parts(tab) == "1 | chén xanh nhỏ | đường"
  expect tab.texts(css(".hint")) == ["“chén xanh nhỏ” is a new measure."]
  tab.click("Save recipe")
  expect tab.texts(css(".line .tag")) == ["No notes yet"]
}

test "a thumb and a knuckle each have their own grams" {
  tab = open_tab("/measures")
  tab.click("Add a measure")
  tab.type("Her name for it", "lóng tay cái")
  tab.type("In English", "a thumb")
  tab.click("Piece")
  tab.click("Save measure")
  for (measure, grams) in [("lóng tay cái", "20"), ("lóng tay", "8")] {
    tab.click("Measures")
    tab.click(measure)
    weigh(tab, "1", "gừng", grams)
  }

  write_down(tab, "Gà kho", ["một lóng tay cái gừng", "a thumb of ginger", "một lóng tay gừng"])
  expect ranges(tab) == ["17–23 g", "17–23 g", "6.8–9.2 g"]
}

test "cái makes a new measure after one that's in the box, but not before it" {
  tab = start_recipe("Gà kho", "một lóng tay cái gừng")
  expect parts(tab) == "1 | lóng tay cái | gừng"
  expect hint_under(tab) == "“lóng tay cái” is a new measure."
  tab.type("Her words, line 1", "một cái chén xanh nước")
  expect parts(tab) == "1 | chén xanh | nước" and hint_under(tab) == ""
}

test "a finger isn't taken for a thumb, whichever was added first" {
  (finger, thumb) = ("ngón tay", "ngón tay cái")
  names: List<Text> = each([thumb, finger], [finger, thumb], [thumb])
  tab = open_box(RecipeBox())
  tab.click("Measures")
  for name in names {
    tab.click("Add a measure")
    tab.type("Her name for it", name)
    tab.click("Save measure")
  }

  tab.visit("/recipes/new")
  tab.type("Her words, line 1", "một ngón tay gừng")
  expect tab.value("Measure, line 1") == (if names.has(finger) { finger } else { "" })
  tab.type("Her words, line 1", "một ngón tay cái gừng")
  expect parts(tab) == "1 | ngón tay cái | gừng"
}

test "a plural is guessed, and has its measure's grams" {
  tab = start_recipe("Canh", "two handfuls of bean sprouts")
  expect parts(tab) == "2 | nắm | giá"
  tab.type("Her words, line 1", "2 teaspoons salt")
  expect parts(tab) == "2 | teaspoon | muối"
  tab.type("Her words, line 1", "three blue bowls of water")
  expect parts(tab) == "3 | chén xanh | nước"
  tab.click("Save recipe")
  expect ranges(tab) == ["686–740 g"]
}

test "a list's number isn't taken for an amount, and stays in her words" {
  (words, how_many, grams) = each(
    ("3. 1/2 chén xanh đường", "½", "101 g"),
    ("2. nửa chén xanh nước mắm", "½", "143 g"),
    ("12) nửa chén xanh nước mắm", "½", "143 g"),
    ("1. hai chén xanh đường", "2", "405 g"),
    ("2.5 chén xanh đường", "2½", "505 g"),
    ("2 1/2 chén xanh đường", "2½", "505 g"),
  )
  tab = start_recipe("Chè", words)
  expect tab.value("How many, line 1") == how_many and hint_under(tab) == ""
  tab.click("Save recipe")
  expect suggestions(tab) == [grams]
  tab.click("Copy as text")
  expect tab.copied() == "Chè\n\n{words} – {grams}"
}

test "words that the guess leaves out are named, and the line can still be saved" {
  check = "Check the measure and ingredient."
  tab = start_recipe("Canh", "một chén xanh nước dùng")
  expect parts(tab) == "1 | chén xanh | nước"
  expect warnings(tab) == ["The guess left out “dùng”. {check}"]
  tab.type("Her words, line 1", "half the blue bowl of rice vinegar")
  expect warnings(tab) == ["The guess left out “vinegar”. {check}"]
  tab.type("Her words, line 1", "a pinch of freshly ground pepper flakes")
  expect warnings(tab) == ["The guess left out “freshly ground” and “flakes”. {check}"]
  tab.type("Her words, line 1", "nửa chén xanh nước mắm ngon")
  expect warnings(tab) == ["The guess left out “ngon”. {check}"]
  tab.click("Save recipe")
  expect ranges(tab) == ["137–148 g"]
  tab.click("Edit")
  tab.type("Her words, line 1", "nửa chén xanh nước mắm ngon nhất")
  expect warnings(tab).is_empty()
}

test "a left-out word is named until a correction puts it back" {
  tab = start_recipe("Canh", "half the blue bowl of rice vinegar")
  tab.type("Ingredient, line 1", "bột gạo")
  expect warnings(tab).size == 1
  tab.type("Ingredient, line 1", each("rice vinegar", "giấm"))
  expect warnings(tab).is_empty()
  tab.type("Her words, line 1", "half the blue bowl of rice vinegar warmed")
  expect warnings(tab).size == 1
}

test "advice, the portion and little words aren't named as left out" {
  words = each(
    "ba muỗng canh đường, thắng cho vàng",
    "chén xanh rưỡi nước",
    "half the blue bowl of fish sauce",
  )
  expect start_recipe("Canh", words).texts(css(".hint")) == [""]
}

test "her spaces, capitals and separately typed accents come back unchanged" {
  words = " NỬA  chén xanh nu\u{31b}o\u{31b}\u{301}c mắm <ngon> "
  tab = start_recipe("Pho\u{31b}\u{309} ", words)
  tab.type("How she told it", "  Hoà\n\nhòa ")
  tab.click("Save recipe")
  tab.reload()
  expect ranges(tab) == ["137–148 g"]
  tab.click("Edit")
  expect tab.value("Her words, line 1") == words
  expect tab.value("Her name for it") == "Pho\u{31b}\u{309} "
  expect tab.value("How she told it") == "  Hoà\n\nhòa "
}

test "a part that's corrected by hand isn't guessed again" {
  tab = start_recipe("Chè", "một chén xanh")
  tab.type("How many, line 1", "3/4")
  tab.type("Her words, line 1", "một chén xanh đường")
  expect tab.value("How many, line 1") == "3/4" and tab.value("Ingredient, line 1") == "đường"
}

test "a correction lasts though the guess agrees with it for a keystroke" {
  tab = start_recipe("Chè", "một muỗng cà phe đường")
  tab.type("Measure, line 1", "muỗng cà phê")
  for words in ["một muỗng cà phê đường", "một muỗng cà đường", "một muỗng đường"] {
    tab.type("Her words, line 1", words)
  }

  expect parts(tab) == "1 | muỗng cà phê | đường"
}

test "a recipe that's refused adds none of its new measures" {
  tab = start_recipe("Chè", "hai ly nước")
  tab.click("Add a line")
  tab.type("Her words, line 2", "lưng chén xanh đường")
  tab.click("Save recipe")
  expect problem(tab) == "Say how many for “lưng chén xanh đường”, such as 2, 1/2 or 1.5."
  tab.set_allowed(:dialogs, true)
  tab.click("Measures")
  expect tab.count(css(".tile")) == 7
}

test "a line that was weighed keeps its notes through a correction, and can't lose them" {
  tab = open_recipe("Thịt kho trứng")
  tab.click("Edit")
  expect tab.is_disabled("Remove line 3")
  tab.click("Remove line 1")
  tab.type("Her words, line 2", "hai thìa đường")
  expect tab.value("Measure, line 2") == "muỗng canh"
  tab.type("Measure, line 2", "")
  tab.type("How many, line 2", "2")
  tab.click("Save recipe")
  expect problem(tab) == "“hai thìa đường” has been weighed, so it needs its measure."
  tab.type("Measure, line 2", "muong")
  tab.click(css("[role=option]"))
  tab.click("Save recipe")
  expect ranges(tab)[1] == "28–54 g"
  go_to_recipe(tab, "Canh chua cá lóc")
  expect ranges(tab)[2] == "28–54 g"
}

test "a line can be moved" {
  tab = open_recipe("Chè đậu xanh")
  tab.click("Edit")
  tab.press_in(css(".drafts > li:first-child > button"), "space")
  tab.press("down")
  tab.press("space")
  tab.click("Save recipe")
  expect tab.texts(css(".line .hers"))[..2] == ["lưng chén xanh đường", "một lon sữa bò đậu xanh"]
}

test "removing a recipe asks first, and takes its notes out of the ranges" {
  tab = open_recipe("Nước mắm pha")
  tab.click("Remove Nước mắm pha")
  tab.click("Cancel")
  tab.click("Remove Nước mắm pha")
  tab.click("Remove")
  tab.click("Thịt kho trứng")
  expect ranges(tab)[0] == "134–148 g"
}

test "no rename in another tab changes what a line in an open form means" {
  set_time_limit(2m)

  // The last of these gives each card the other's old name.
  renames: List<(Text, Text)> = each([("A", "x")], [("A", "x"), ("B", "A"), ("x", "B")])
  (first, second, is_measure) = each(("chén xanh", "lon sữa bò", true), ("nước", "gạo", false))
  (tab, other) = (open_recipe("Cháo gà"), open_tab("/"))
  tab.click("Edit")
  tab.click("Add a line")
  tab.type("Her words, line 6", "một chén xanh nước")
  for (from, to) in renames {
    name = from.replace("A", first).replace("B", second)
    other.click(if is_measure { "Measures" } else { "Ingredients" })
    if is_measure { other.click(name) }
    other.click(if is_measure { "Edit" } else { "Edit {name}" })
    other.type("Her name for it", to.replace("A", first).replace("B", second))
    other.press("enter")
  }

  tab.click("Save recipe")
  expect ranges(tab) == ["121–134 g", "1830–1974 g", "229–247 g"]
  expect tab.texts(css(".gloss"))[..2] == ["½ × the milk tin of rice", "8 × the blue bowl of water"]
}

fn open_eight_bowls() -> BrowserTab {
  open_box(water_box(Measure { name: "chén", english: "bowl" }, [("tám chén nước", 8 * whole)]))
}

fn reword_eight_bowls(words: Str) -> BrowserTab {
  tab = open_eight_bowls()
  tab.click("Cháo")
  tab.click("Edit")
  tab.type("Her words, line 1", words)
  tab
}

fn hint_under(tab: BrowserTab, line: Int = 1) -> Text { tab.texts(css(".hint"))[line - 1] }

test "eight bowls that are reworded to four are pointed out, until How many is changed" {
  tab = reword_eight_bowls("bốn chén nước")
  expect hint_under(tab) == "The words have changed, but How many is still 8. Check it."
  tab.type("How many, line 1", "4")
  expect hint_under(tab) == ""
  tab.click("Save recipe")
  expect ranges(tab) == ["912–1008 g"] and suggestions(tab) == ["960 g"]
}

test "a reworded line can be saved with the amount that it had" {
  tab = reword_eight_bowls("bốn chén nước")
  tab.click("Save recipe")
  expect tab.texts(css(".line .hers")) == ["bốn chén nước"] and ranges(tab) == ["1824–2016 g"]
}

test "a part is singled out only if a rewording is about it" {
  tab = reword_eight_bowls("tám chén nước, âm ấm")
  expect hint_under(tab) == check_all("8", "chén", "nước")
  tab.type("Her words, line 1", "tám chén nước mắm")
  expect hint_under(tab) == "The words have changed, but Ingredient is still “nước”. Check it."
}

fn check_all(portion: Str, measure: Str, ingredient: Str) -> Text {
  "The words have changed. How many is {portion}, Measure is “{measure}” and Ingredient is “{ingredient}”. Check them."
}

test "two spoons that are reworded to four are pointed out, though neither can be guessed" {
  (how_many, grams) = each(("4", "55 g"), ("2", "27 g"))
  tab = start_recipe("Chè", "đường: 2 muỗng canh")
  tab.type("How many, line 1", "2")
  tab.type("Ingredient, line 1", "đường")
  tab.click("Save recipe")
  expect suggestions(tab) == ["27 g"]
  tab.click("Edit")
  tab.type("Her words, line 1", "đường: 4 muỗng canh")
  expect hint_under(tab) == check_all("2", "muỗng canh", "đường")
  if how_many != "2" {
    tab.type("How many, line 1", how_many)
    expect hint_under(tab) == ""
  }

  tab.click("Save recipe")
  expect suggestions(tab) == [grams]
}

test "a rewording that the guess can't see is pointed out, until the saved words are put back" {
  (recipe, line, words, how_many, ingredient) = each(
    ("Chè đậu xanh", 2, "non nửa chén xanh đường", "¾", "đường"),
    ("Nước mắm pha", 3, "a blue bowl and a half of water", "1", "nước"),
    ("Cháo gà", 2, "tám chén xanh nước luộc gà", "8", "nước"),
    ("Cháo gà", 2, "tám chén xanh nước, âm ấm", "8", "nước"),
  )
  tab = open_recipe(recipe)
  tab.click("Edit")
  saved = tab.value("Her words, line {line}")
  tab.type("Her words, line {line}", words)
  expect hint_under(tab, line) == check_all(how_many, "chén xanh", ingredient)
  tab.type("Her words, line {line}", saved)
  expect hint_under(tab, line) == ""
}

test "a hint that names a part is enough, and a line with no measure needs none" {
  tab = open_recipe("Cháo gà")
  tab.click("Edit")
  tab.type("Her words, line 2", "bốn chén xanh nước")
  expect hint_under(tab, 2) == "The words have changed, but How many is still 8. Check it."
  tab.type("Her words, line 5", "nửa con gà mái")
  expect hint_under(tab, 5) == "With no measure, it's kept as words alone."
}

test "a new line that's reworded is pointed out only if it has been corrected" {
  tab = start_recipe("Chè", "lưng chén xanh đường")
  tab.type("How many, line 1", "3/4")
  expect hint_under(tab) == ""
  tab.type("Her words, line 1", "hai chén xanh đường")
  expect hint_under(tab) == check_all("3/4", "chén xanh", "đường")
  expect tab.value("How many, line 1") == "3/4"
  tab.type("How many, line 1", "2")
  expect hint_under(tab) == ""
  tab.click("Add a line")
  tab.type("Her words, line 2", "một chén xanh đường")
  tab.type("Her words, line 2", "hai chén xanh đường")
  expect parts(tab, 2) == "2 | chén xanh | đường" and hint_under(tab, 2) == ""
  tab.click("Save recipe")
  expect suggestions(tab) == ["405 g", "405 g"]
}

test "a line that was saved as words alone is pointed out once it has an amount in it" {
  tab = start_recipe("Bánh flan", "sáu quả trứng")
  tab.click("Save recipe")
  tab.click("Edit")
  tab.type("Her words, line 1", "một chén xanh trứng")
  expect hint_under(tab).starts_with(
    "The words have changed, but How many is still empty, Measure is still empty and Ingredient is still empty. Check them."
  )
}

test "a part that's changed and changed back isn't pointed out, and leaves nothing to save" {
  tab = reword_eight_bowls("bốn chén nước")
  for typed in ["4", "8"] { tab.type("How many, line 1", typed) }
  expect hint_under(tab) == ""
  tab.type("Her words, line 1", "tám chén nước")
  tab.set_allowed(:dialogs, false)
  tab.click("Cancel")
  expect ranges(tab) == ["1824–2016 g"]
}

test "a name that's picked from the list is a change by hand, and stays with a line that's moved" {
  tab = open_recipe("Cháo gà")
  tab.click("Edit")
  tab.type("Her words, line 1", "hai lon sữa bò đường")
  tab.press_in("Ingredient, line 1", "down")
  tab.click(css("[role=option]", text: "bột gạo rice flour"))
  tab.press_in(css(".drafts > li:first-child > button"), "space")
  tab.press("down")
  tab.press("space")
  expect parts(tab, 2) == "½ | lon sữa bò | bột gạo"
  expect hint_under(tab, 2) == "The words have changed, but How many is still ½. Check it."
}

test "a measure that another tab renames is still pointed out, by its new name" {
  (tab, other) = (reword_eight_bowls("tám ly nước"), open_measure("chén"))
  other.click("Edit")
  other.type("Her name for it", "bát")
  other.click("Save measure")
  expect hint_under(tab) == "The words have changed, but Measure is still “bát”. Check it."
}

test "a red bowl isn't given the plain bowl's grams" {
  tab = open_eight_bowls()
  type_recipe(tab, "Canh", ["half the red bowl of water", "nửa chén đỏ nước"])
  expect parts(tab) == "½ | red bowl | nước" and parts(tab, 2) == "½ | chén đỏ | nước"
  expect warnings(tab).is_empty()
  tab.click("Save recipe")
  expect tab.texts(css(".line .tag")) == ["No notes yet", "No notes yet"]
  go_to_recipe(tab, "Cháo")
  expect ranges(tab) == ["1824–2016 g"]
}

test "red beans and brown sugar go in the plain bowl" {
  tab = open_eight_bowls()
  tab.click("Write down a recipe")
  tab.type("Her words, line 1", each("một chén đậu đỏ", "a bowl of brown sugar"))
  expect tab.value("Measure, line 1") == "chén"
}

test "a clay pot isn't given the grams of a soup bowl that's an accent away" {
  tab = open_box(water_box(Measure { name: "tô" }))
  type_recipe(tab, "Cá kho", ["một tộ nước"])
  tab.type("How many, line 1", "1")
  tab.type("Measure, line 1", "tộ")
  tab.type("Ingredient, line 1", "nước")
  tab.click("Save recipe")
  expect tab.texts(css(".line .tag")) == ["No notes yet"] and ranges(tab).is_empty()
  tab.click("Measures")
  expect tab.texts(css(".tile h2")) == ["tô", "tộ"]
}

// Each has its guess, worked out by hand.
table Wording | words: Str                  | portion: Str | measure: Str | ingredient: Str {
  eight       | "tám chén xanh nước"        | "8"          | "chén xanh"  | "nước"
  in_english  | "eight blue bowls of water" | "8"          | "chén xanh"  | "nước"
  four        | "bốn chén xanh nước"        | "4"          | "chén xanh"  | "nước"
  vague       | "lưng chén xanh nước mắm"   | ""           | "chén xanh"  | "nước mắm"
  ladles      | "bốn vá nước mắm"           | "4"          | "vá"         | "nước mắm"
  eggs        | "sáu quả trứng"             | ""           | ""           | ""
}

fn Wording.guess(self) -> List<Text> { [@portion, @measure, @ingredient] }

const part_labels: List<Text> = ["How many", "Measure", "Ingredient"]

test "whatever a saved line is reworded to, no part changes, and each that's gone stale is named" {
  set_time_limit(2m)
  saved = each(Wording.eight, Wording.vague, Wording.eggs)

  // Its amount may have been corrected before it was saved, and so needn't be the guess.
  var fields = each(Wording.eight, Wording.ladles, Wording.eggs).guess()
  var box = water_box(Measure { name: "chén xanh", english: "the blue bowl" })
  parts = Parts { portion: fields[0], measure: fields[1], ingredient: fields[2] }
  lines = [LineDraft { number: 0, words: saved.words, parts }]
  id = RecipeDraft { name: "Canh", lines }.save_in(edit box, none)
  tab = open_box(box)
  tab.visit("/recipes/{id}/edit")

  // Each round ends with one more part being changed by hand.
  for changed in 0..=3 {
    for written in Wording.all {
      tab.type("Her words, line 1", written.words)
      hint = hint_under(tab)
      for at, label in part_labels {
        guessed = written.guess()[at]
        is_stale = guessed != saved.guess()[at] and guessed != fields[at] and at >= changed
        expect hint.contains("{label} is still") == is_stale
        expect tab.value("{label}, line 1") == fields[at]
      }
    }

    if changed < 3 {
      fields[changed] = "3"
      tab.type("{part_labels[changed]}, line 1", "3")
    }
  }
}

// Some of these are guessed alike, some aren't guessed at all, and two differ only by a space.
const rewordings: List<Text> = [
  "tám chén xanh nước", "tám chén xanh nước ", "tám chén xanh nước luộc gà", "bốn vá nước mắm",
  "lưng chén xanh nước", "non nửa chén xanh nước", "nước: 2 chén xanh", "sáu quả trứng",
]

// This goes by what she did and what's on the screen, and knows nothing of the guess.
test "whatever is typed, an amount that was given for other words is never left unsaid" {
  set_time_limit(2m)
  (is_saved, first) = (each(true, false), each(0, 4, 7))
  var rng = random.new(first)
  var words: Text = rewordings[first]
  tab = start_recipe("Canh", words)
  var given_for: Text? = none
  if is_saved {
    if tab.value("Measure, line 1") != "" { tab.type("How many, line 1", "3") }
    tab.click("Save recipe")
    tab.click("Edit")
    given_for = words
  }

  for step in 0..40 {
    // She begins with a few rewordings, so that a line which is never corrected is tried too.
    if step < 8 or rng.below(3) > 0 {
      before = parts(tab)
      words = rewordings[rng.below(rewordings.size)]
      tab.type("Her words, line 1", words)
      if is_saved { expect parts(tab) == before }
    } else {
      field = "{part_labels[rng.below(3)]}, line 1"
      tab.type(field, if tab.value(field) != "" and rng.below(3) == 0 { "" } else { "1{step}" })
      given_for = words
    }

    fields = part_labels.map(label => tab.value("{label}, line 1"))
    is_stale = given_for is some(earlier) and earlier != words and fields[1] != ""
    hint = hint_under(tab)
    if hint.contains(" is still ") {
      expect is_saved and not hint.contains("The words have changed.")
    } else {
      expect hint.contains("The words have changed.") == is_stale
      if is_stale { expect fields.all(held => hint.contains(held)) }
    }
  }
}

test "a part that's changed and changed back still follows her words, but the line is pointed out" {
  tab = start_recipe("Chè", "một chén xanh đường")
  for typed in ["2", "1"] { tab.type("How many, line 1", typed) }
  tab.type("Her words, line 1", "ba chén xanh đường")
  expect parts(tab) == "3 | chén xanh | đường"
  expect hint_under(tab) == check_all("3", "chén xanh", "đường")
  tab.click("Save recipe")
  expect suggestions(tab) == ["605 g"]
}

test "a corrected part stays behind, and is pointed out, though her words agreed with it once" {
  tab = start_recipe("Chè", "một chén xanh đường")
  tab.type("How many, line 1", "2")
  for words in ["hai chén xanh đường", "ba chén xanh đường"] {
    tab.type("Her words, line 1", words)
  }

  expect parts(tab) == "2 | chén xanh | đường"
  expect hint_under(tab) == check_all("2", "chén xanh", "đường")
  tab.click("Save recipe")
  expect suggestions(tab) == ["405 g"]
}

test "one line can have a list's number, cái, a size word, rưỡi, a word to spare and advice" {
  tab = start_recipe("Canh", "4) hai cái muỗng canh rưỡi nước mắm nhĩ, để nguội")
  expect parts(tab) == "2½ | muỗng canh | nước mắm"
  expect hint_under(tab) == "The guess left out “nhĩ”. Check the measure and ingredient."
  tab.click("Save recipe")
  expect ranges(tab) == ["33–64 g"]
}

test "a new measure can have a color, cái and a size word, with rưỡi after them all" {
  tab = start_recipe("Chè", "2. một chén xanh cái nhỏ rưỡi đường thốt nốt, giã nhỏ")
  expect parts(tab) == "1½ | chén xanh cái nhỏ | đường"
  expect hint_under(tab)
    == "The guess left out “thốt nốt”. Check the measure and ingredient. “chén xanh cái nhỏ” is a new measure."
}

test "an English and a half isn't read, and hồng isn't a color, so each is named as left out" {
  (words, left_out) =
    each(("a blue bowl and a half of water", "and half"), ("một chén xanh hồng nước", "hồng"))
  tab = start_recipe("Canh", words)
  expect parts(tab) == "1 | chén xanh | nước"
  expect hint_under(tab) == "The guess left out “{left_out}”. Check the measure and ingredient."
}

test "a recipe can't be saved without a line that another tab has weighed meanwhile" {
  (tab, other) = (open_recipe("Cháo gà"), open_recipe("Cháo gà"))
  tab.click("Edit")
  tab.click("Remove line 4")
  cook(other, "hai nhúm muối", "2", "Ba", "just right")
  tab.click("Save recipe")
  expect problem(tab) == "That couldn't be done, because a recipe or a note still needs it."
  expect other.texts(css(".line:nth-child(4) :is(.hers, .range)")) == ["hai nhúm muối", "1.8–2.2 g"]
}
