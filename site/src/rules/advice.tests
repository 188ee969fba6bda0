// Compares the figures for some people with those of a box that the others were never entered in.
import ./entries { Attempt, AttemptId, Tasting, Trial, Weighing, WeighingId }
import ./findings { findings_in }
import ./fixtures {
  bowl, half_of_sauce, herb_line, herbs, march, sauce_line, small_box, stew, sugar_line,
}
import ./scale { Grams, Scale, Verdict, Weight }

table Person | ticked: Str | written: Str | retyped: Str {
  father     | "Ba"        | "Ba"         | " bA "
  grandma    | "Bà"        | "bà"         | "Ba\u{300}"
  aunt       | "dì tư"     | "Dì Tư"      | "DÌ TƯ"
}

// Sizes for the bowl, in ml, which often tie or lie within each other's leeway.
table Bowl | ml: Int {
  small    | 190
  middling | 200
  large    | 210
  huge     | 300
}

type Filling = sauce | sugar | herb
type Day = Int where 1 <= it <= 3

data Said { who: Person, is_retyped: Bool, verdict: Verdict, is_set_aside: Bool }

type Table = List<Said> where it.size <= 4
type Entry = weighed(Day, Bowl, is_set_aside: Bool) | cooked(Day, Filling, Bowl, Table)
type Entries = List<Entry> where it.size <= 6
type Chosen = List<Person> where it.size <= 3

fn trial_of(filling: Filling, size: Bowl, said: [Said]) -> Trial {
  tastings = said.map(it => Tasting {
    taster: if it.is_retyped { it.who.retyped } else { it.who.written },
    verdict: it.verdict,
    is_set_aside: it.is_set_aside,
  })

  match filling {
    :sauce => Trial { line: sauce_line, grams: Weight.units(size.ml * 60), tastings }
    :sugar => Trial { line: sugar_line, grams: Weight.units(size.ml * 20), tastings }
    :herb => Trial { line: herb_line, grams: Weight.units(size.ml * 10), tastings }
  }
}

fn box_of(entries: Entries, tasters: [Person]) -> RecipeBox {
  var box = small_box()
  for entry in entries {
    id = box.new_id()
    match entry {
      :weighed(day, size, is_set_aside) => {
        grams: Grams = Weight.units(size.ml * 60)
        box.put_weighing(WeighingId(id), Weighing {
          amount: half_of_sauce,
          date: march(day),
          grams,
          is_set_aside,
        })
      }
      :cooked(day, filling, size, said) => {
        trial = trial_of(filling, size, said.filter(it => tasters.has(it.who)))
        box.put_attempt(AttemptId(id), Attempt { recipe: stew, date: march(day), trials: [trial] })
      }
    }
  }

  box
}

// All that a line draws: its ranges, tag, gauge, weights to try, and how many notes each fits.
fn figures(finding: Finding) -> Text {
  ranges = finding.ranges.map(it => "{it.low} to {it.high} fits {finding.support(it)}")
  marks = finding.notes.map(it => "{it.size} {it.opinion?.verdict.label else "weighed"}")
  weights = finding.suggestions(Scale {}).map(grams => "{grams}")
  "{finding.progress().label}: {(ranges + marks + weights).join(", ")}"
}

test "the figures for some people are those of a box with only their tastings" (
  entries: Entries,
  chosen: Chosen,
) {
  diners = Diners { names: chosen.map(who => "{who.ticked}") }
  box = box_of(entries, Person.all)
  (everyones, alone) = (findings_in(box), findings_in(box_of(entries, chosen)))
  for is_herb in [false, true] {
    subject = if is_herb {
      Subject { measure: bowl, ingredient: herbs }
    } else {
      Subject { measure: bowl }
    }

    advice = advice_on(subject, diners, everyones, findings_for(box, diners))
    whole = everyones.get(subject) else Finding(subject, [])
    has_tasted = entries.any(
      entry => entry is :cooked(_, filling, _, said)
        and (filling == :herb) == is_herb
        and said.any(it => chosen.has(it.who) and not it.is_set_aside)
    )

    if has_tasted {
      expect figures(advice.finding) == figures(alone[subject])
      is_hushed = whole.is_disputed() and not alone[subject].is_disputed()
      expect advice.basis == if is_hushed { Basis.others_disagree } else { Basis.chosen }
    } else {
      expect advice.finding == whole
      has_notes = entries.any(entry => match entry {
        :weighed(_, _, is_set_aside) => not is_herb and not is_set_aside
        :cooked(_, filling, _, said) =>
          (filling == :herb) == is_herb and said.any(it => not it.is_set_aside)
      })

      expect advice.basis
        == if not has_notes {
          Basis.no_notes
        } else if chosen.is_empty() {
          Basis.everyone
        } else {
          Basis.fallback
        }
    }
  }
}

test "a just right gets back the leeway that someone who isn't eating had cost it" {
  said = [
    Said { who: :father, is_retyped: true, verdict: :right, is_set_aside: false },
    Said { who: :grandma, is_retyped: true, verdict: :too_little, is_set_aside: false },
  ]
  (box, diners) =
    (box_of([:cooked(1, :sauce, :middling, said)], Person.all), Diners { names: ["Ba"] })
  advice = advice_on(Subject { measure: bowl }, diners, findings_in(box), findings_for(box, diners))
  expect advice.finding.ranges.map(it => (it.low, it.high)) == [(180_000_000, 220_000_000)]
  expect advice.basis == :others_disagree
}
