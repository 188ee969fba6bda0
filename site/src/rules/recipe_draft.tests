import ./fixtures { small_box }

// There are few enough that a guess often agrees with a correction.
table Phrase | words: Str                | portion: Str | measure: Str | ingredient: Str {
  blank      | ""                        | ""           | ""           | ""
  spoon      | "một muỗng nước"          | "1"          | "muỗng"      | "nước"
  soup_spoon | "hai muỗng canh nước mắm" | "2"          | "muỗng canh" | "nước mắm"
}

type Step = write(Phrase) | set_portion(Phrase) | set_measure(Phrase) | set_ingredient(Phrase)

test "a part follows her words until it's corrected, and never afterward" (steps: List<Step>) {
  var line = LineDraft { number: 0 }, written = Phrase.blank
  var portion: Text? = none, measure: Text? = none, ingredient: Text? = none
  for step in steps {
    // Typing what was guessed into an uncorrected field corrects nothing.
    match step {
      :write(phrase) => {
        line.reword(small_box(), phrase.words)
        written = phrase
      }
      :set_portion(phrase) => if phrase != written {
        (line.parts.portion, portion) = (phrase.portion, phrase.portion)
      }
      :set_measure(phrase) => if phrase != written {
        (line.parts.measure, measure) = (phrase.measure, phrase.measure)
      }
      :set_ingredient(phrase) => if phrase != written {
        (line.parts.ingredient, ingredient) = (phrase.ingredient, phrase.ingredient)
      }
    }

    expect line.parts == Parts {
      portion: portion else written.portion,
      measure: measure else written.measure,
      ingredient: ingredient else written.ingredient,
    }
  }
}
