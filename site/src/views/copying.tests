import test_tabs { BrowserTab, css, open_tab }
import ../rules/box { RecipeBox }
import ../rules/entries {
  Amount, Attempt, AttemptId, Ingredient, IngredientId, Line, LineId, Measure, MeasureId, Recipe,
  RecipeId,
}
import ../rules/fixtures { family_box, march, trial }
import ../rules/portion { Portion, whole }
import ../rules/scale { Batch }
import ./helpers { add_tasting, cook, go_to_recipe, open_box, open_recipe, tick, write_down }

with test_tabs

const sauce = "nửa chén nước mắm"
const chili = "một nắm ớt"
const method = "Khuấy cho tan đường.\nỚt bỏ sau cùng."

const first_text = """
  Nước chấm (Dipping sauce)

  nửa chén nước mắm – 120 g
  một chén đường – 170 g
  một nắm ớt
  tỏi tùy ý

  Khuấy cho tan đường.
  Ớt bỏ sau cùng.
  """

// In its one attempt, 120 g of fish sauce was just right for Ba.
fn open_dipping_sauce() -> BrowserTab {
  var box = RecipeBox()
  (bowl, handful) = (MeasureId(box.new_id()), MeasureId(box.new_id()))
  box.put_measure(bowl, Measure { name: "chén" })
  box.put_measure(handful, Measure { name: "nắm", shape: :handful })
  lines = [
    line_of(edit box, sauce, whole / 2, bowl, Ingredient { name: "nước mắm", density: 120 }),
    line_of(edit box, "một chén đường", whole, bowl, Ingredient { name: "đường", density: 85 }),
    line_of(edit box, chili, whole, handful, Ingredient { name: "ớt" }),
    Line { id: LineId(box.new_id()), words: "tỏi tùy ý" },
  ]
  recipe = RecipeId(box.new_id())
  box.put_recipe(recipe, Recipe { name: "Nước chấm", english: "Dipping sauce", lines, method })
  trials = [trial(lines[0].id, 120.0, [("Ba", :right)])]
  box.put_attempt(AttemptId(box.new_id()), Attempt { recipe, date: march(1), trials })
  tab = open_box(box)
  tab.click("Nước chấm")
  tab
}

// It adds the line's ingredient to the box.
fn line_of(
  edit box: RecipeBox,
  words: Str,
  portion: Portion,
  measure: MeasureId,
  of: Ingredient,
) -> Line {
  ingredient = IngredientId(box.new_id())
  box.put_ingredient(ingredient, of)
  Line { id: LineId(box.new_id()), words, amount: Amount { portion, measure, ingredient } }
}

fn copy_of(tab: BrowserTab) -> Text {
  tab.set_clipboard("")
  tab.click("Copy as text")
  tab.copied() else panic("the clipboard was set")
}

fn stored(tab: BrowserTab) -> List<Text?> {
  tab.stored_keys(:unsent).map(key => tab.stored(:unsent, key))
}

fn cook_for_minh(tab: BrowserTab) {
  tab.click("Note an attempt")
  for (words, grams) in [(sauce, "132"), (chili, "20")] {
    tab.type("Grams for {words}", grams)
    add_tasting(tab, words, "Minh", "just right")
  }

  tab.click("Save attempt")
}

test "a recipe is copied with its grams, and the page says so" {
  tab = open_dipping_sauce()
  before = stored(tab)
  expect not tab.is_visible("Copied")
  expect copy_of(tab) == first_text
  expect tab.is_visible("Copied") and tab.count(css("dialog")) == 0 and stored(tab) == before
}

test "a half batch is copied with half the grams, and says so" {
  tab = open_dipping_sauce()
  tab.click("½ ×")
  expect copy_of(tab) == """
    Nước chấm (Dipping sauce)
    The grams are for a ½ × batch. Her words are still for a whole one.

    nửa chén nước mắm – 60 g
    một chén đường – 85 g
    một nắm ớt
    tỏi tùy ý

    {method}
    """
}

test "the text follows an attempt, the people who are chosen, and the attempt's removal" {
  tab = open_dipping_sauce()
  cook_for_minh(tab)
  rest = "{sauce} – 132 g\nmột chén đường – 187 g\n{chili} – 20 g\ntỏi tùy ý\n\n{method}"
  expect copy_of(tab) == "Nước chấm (Dipping sauce)\n\n{rest}"
  tick(tab, ["Minh", "Ba"])
  expect copy_of(tab) == "Nước chấm (Dipping sauce)\nFor Ba and Minh.\n\n{rest}"
  tick(tab, ["Everyone"])
  tab.click("Remove attempt 2")
  expect copy_of(tab) == first_text
}

test "a double batch for Ba marks the row that goes by everyone's notes, and leaves him chosen" {
  tab = open_dipping_sauce()
  cook_for_minh(tab)
  tick(tab, ["Ba"])
  tab.click("2 ×")
  (before, screen) = (stored(tab), tab.texts(css("main")))
  expect copy_of(tab) == """
    Nước chấm (Dipping sauce)
    The grams are for a 2 × batch. Her words are still for a whole one.
    For Ba.

    nửa chén nước mắm – 240 g
    một chén đường – 340 g
    một nắm ớt – 40 g (everyone's notes)
    tỏi tùy ý

    {method}
    """
  expect stored(tab) == before and tab.texts(css("main")) == screen
}

test "nothing speaks of everyone's notes on a line until it has one" {
  (tab, cards) = (open_dipping_sauce(), open_tab("/"))
  (on_recipe, on_card) =
    (css(".line:nth-child(3) .known"), css(".ruled p:nth-child(3) .amount > *"))
  tick(tab, ["Ba"])
  expect copy_of(tab).lines()[5] == chili
  expect tab.texts(on_recipe) == ["No notes yet"] and cards.texts(on_card) == ["? g"]

  cook(tab, chili, "20", "Minh", "too little")
  expect copy_of(tab).lines()[5] == "{chili} – 25 g (everyone's notes)"
  expect tab.has_text(on_recipe, "Goes by everyone's notes")
  expect cards.texts(on_card) == ["over 20 g", "everyone's notes"]
}

test "her spaces, and accents that were typed apart, are copied byte for byte" {
  words = "rau muo\u{302}\u{301}ng,  tu\u{300}y y\u{301}"
  tab = open_dipping_sauce()
  write_down(tab, "Rau luộc", [words])
  expect copy_of(tab) == "Rau luộc\n\n{words}"
}

// The row that someone would type from this line of the screen.
fn row_on_screen(tab: BrowserTab, number: Int) -> Text {
  line = ".line:nth-child({number})"
  words = tab.texts(css("{line} .hers"))[0]
  [weight] = tab.texts(css("{line} .next strong")) else return words
  remarks = tab.texts(css("{line} .other-weights")).map(others => "notes disagree: {others}")
    + tab.texts(css("{line} .others")).map(_ => "others disagree")
    + tab.texts(css("{line} .fallback")).map(_ => "everyone's notes")
  if remarks.is_empty() {
    "{words} – {weight}"
  } else {
    "{words} – {weight} ({remarks.join("; ")})"
  }
}

fn expect_rows_as_on_screen(tab: BrowserTab) {
  for batch in Batch.all {
    tab.click(batch.label)
    rows = List.filled_by(tab.count(css(".line")), i => row_on_screen(tab, i + 1))
    expect copy_of(tab).split_text("\n\n").list()[1] == rows.join("\n")
  }
}

test "every row has the screen's weights and remarks, for any batch and people" {
  set_time_limit(2m)
  tab = open_box(family_box())
  tab.click(each("Canh", "Chè"))
  for name in ["Everyone", "Ba", "Dì Tư", "Minh", "Ba", "Dì Tư"] {
    tick(tab, [name])
    expect_rows_as_on_screen(tab)
  }
}

test "a leading range that's too narrow to weigh is copied as the screen writes it" {
  set_time_limit(2m)
  tab = open_recipe("Canh chua cá lóc")
  tab.click("3 ×")
  tab.click("Note an attempt")
  tab.type("Grams for một vá nước mắm", "200")
  for verdict in ["too little", "just right", "just right", "too much"] {
    add_tasting(tab, "một vá nước mắm", "Ba", verdict)
  }

  tab.click("Save attempt")
  go_to_recipe(tab, "Chè đậu xanh")
  expect copy_of(tab).contains(" – about 111 g (notes disagree: or 96 g or 139 g)\n")
  expect_rows_as_on_screen(tab)
}

type RefusingCopier {}

RefusingCopier is Copier {
  fn write(self, _text: Str) -> Copier.write { :refused }
}

test "if the browser refuses, the text is shown to copy by hand" with Copier = RefusingCopier {} {
  tab = open_dipping_sauce()
  before = stored(tab)
  tab.click("Copy as text")
  expect tab.value("The recipe as text") == first_text and tab.is_focused("The recipe as text")
  expect not tab.screen().contains("Copied") and stored(tab) == before
  if each(true, false) { tab.click("Close") } else { tab.press("escape") }
  expect tab.count(css("dialog")) == 0 and tab.is_focused("Copy as text")
}

test "the text that's shown to copy by hand follows another tab" with Copier = RefusingCopier {} {
  (tab, other) = (open_dipping_sauce(), open_recipe("Nước chấm"))
  tab.click("Copy as text")
  tick(other, ["Ba"])
  expect tab.value("The recipe as text").lines()[1] == "For Ba."
  other.click("Remove Nước chấm")
  other.click("Remove")
  expect tab.count(css("dialog")) == 0 and tab.is_visible("That recipe isn't in the box")
}

test "on a small phone, the text to copy by hand fits" with Copier = RefusingCopier {} {
  tab = open_dipping_sauce()
  tab.resize(340, 640)
  tab.click("2 ×")
  tab.click("Copy as text")
  expect not tab.overflows_horizontally(css("html, dialog, textarea"))
}
