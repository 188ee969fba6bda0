import ./entries { Ingredient, Measure }
import ./fixtures { bowl, fish_sauce, half_of_sauce, small_box, stew, sugar }

// There are few enough that a guess often agrees with a correction.
table Phrase | words: Str                | portion: Str | measure: Str | ingredient: Str {
  blank      | ""                        | ""           | ""           | ""
  spoon      | "một muỗng nước"          | "1"          | "muỗng"      | "nước"
  soup_spoon | "hai muỗng canh nước mắm" | "2"          | "muỗng canh" | "nước mắm"
}

type Step = write(Phrase) | set_portion(Phrase) | set_measure(Phrase) | set_ingredient(Phrase)

test "a part follows her words until it's corrected, and never afterward" (steps: List<Step>) {
  var line = LineDraft { number: 0 }, written = Phrase.blank
  var portion: Text? = none, measure: Text? = none, ingredient: Text? = none
  for step in steps {
    // Typing what was guessed into an uncorrected field corrects nothing.
    match step {
      :write(phrase) => {
        line.reword(small_box(), phrase.words)
        written = phrase
      }
      :set_portion(phrase) => if phrase != written {
        (line.parts.portion, portion) = (phrase.portion, phrase.portion)
      }
      :set_measure(phrase) => if phrase != written {
        (line.parts.measure, measure) = (phrase.measure, phrase.measure)
      }
      :set_ingredient(phrase) => if phrase != written {
        (line.parts.ingredient, ingredient) = (phrase.ingredient, phrase.ingredient)
      }
    }

    expect line.parts == Parts {
      portion: portion else written.portion,
      measure: measure else written.measure,
      ingredient: ingredient else written.ingredient,
    }
  }
}

// The form finds a line's measure and ingredient again by name, so the names here are awkward ones.
test "a recipe that's opened and saved again leaves the box as it was" (
  share: portion.Portion,
  name: Text,
) {
  var box = small_box()
  box.put_measure(bowl, Measure { name: " Chén {name}" })
  box.put_ingredient(fish_sauce, Ingredient { name: "du\u{31b}\u{300}a", english: "dứa" })
  box.put_ingredient(sugar, Ingredient { name: "dứa", english: "dừa" })
  var recipe = copy box.recipes[stew]
  recipe.lines[0].amount = Amount { ..half_of_sauce, portion: share }
  box.put_recipe(stew, recipe)

  before = copy box
  expect RecipeDraft.from(before, recipe).save_in(edit box, stew) == stew
  expect box == before
}
