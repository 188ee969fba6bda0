import ./advice { advice_on, findings_for }
import ./diners { Diners }
import ./findings { findings_in }
import ./fixtures { canh, family_box, herb_line, sauce_line }
import ./notes { subject_of }

fn message_in(box: RecipeBox, recipe: Recipe, names: [Text] = [], batch: Batch = :full) -> Text {
  diners = Diners { names }
  (everyones, theirs) = (findings_in(box), findings_for(box, diners))
  people: Text? = if names.is_empty() { none } else { names.join(" and ") }
  message(
    box,
    recipe,
    batch,
    people,
    it => advice_on(subject_of(box, it), diners, everyones, theirs),
  )
}

fn canh_for(names: [Text], batch: Batch = :full) -> List<Text> {
  box = family_box()
  message_in(box, box.recipes[canh], names, batch).lines().map(line => "{line}")
}

test "a row whose notes disagree says so, and gives the leading weight and then the others" {
  expect canh_for([]) == [
    "Canh",
    "",
    "một chén nước – 200 g (notes disagree: or 230 g or 260 g)",
    "một nắm me – 40 g",
  ]
  expect canh_for(["Dì Tư", "Minh"])[3] == "một chén nước – 260 g (notes disagree: or 200 g)"
}

test "a row says that others disagree, or that it goes by everyone's notes" {
  expect canh_for(["Ba"], :half) == [
    "Canh",
    "The grams are for a ½ × batch. Her words are still for a whole one.",
    "For Ba.",
    "",
    "một chén nước – 100 g (others disagree)",
    "một nắm me – 20 g (everyone's notes)",
  ]
}

test "two remarks share their brackets" {
  expect canh_for(["Bà"])[3]
    == "một chén nước – 200 g (notes disagree: or 230 g or 260 g; everyone's notes)"
}

test "an empty part is left out, and nothing is trimmed from one that isn't" {
  lines = [Line { id: sauce_line, words: " muối " }, Line { id: herb_line, words: "tiêu " }]
  (recipe, text) = each(
    (Recipe { name: "Cơm" }, "Cơm"),
    (Recipe { name: "Cơm", english: " ", method: " \n" }, "Cơm"),
    (Recipe { name: "Cơm", method: "Nấu." }, "Cơm\n\nNấu."),
    (Recipe { name: " Cơm ", english: "Rice ", lines }, " Cơm  (Rice )\n\n muối \ntiêu "),
    (Recipe { name: "Cơm", method: "\nVo.\r\n\n\nNấu 2 g.\n" }, "Cơm\n\n\nVo.\r\n\n\nNấu 2 g.\n"),
  )
  expect message_in(RecipeBox(), recipe) == text
}
