import ./entries { Amount, AttemptId, Ingredient, LineId, Measure, Weighing, WeighingId }
import ./fixtures {
  bowl, fish_sauce, half_of_sauce, herb_line, herbs, march, sauce_line, small_box, stew, sugar_line,
  tasted,
}
import ./scale { Verdict }

const the_bowl = Subject { measure: bowl }

// The attempts are numbered from 100.
fn box_with(tastings: [(LineId, Grams, Verdict)]) -> RecipeBox {
  var box = small_box()
  for i, (line, grams, verdict) in tastings {
    box.put_attempt(AttemptId(100 + i), tasted(line, grams, verdict))
  }

  box
}

// Each range's ends, to the nearest milliliter.
fn ends(box: RecipeBox, subject: Subject = the_bowl) -> List<(Int, Int)> {
  findings_in(box)[subject].ranges.map(it => ((it.low + 1) / 1_000_000, (it.high + 1) / 1_000_000))
}

test "fish sauce and sugar narrow the same bowl, and herbs keep a range of their own" {
  box = box_with([
    (sauce_line, 120.0, :too_little),
    (sugar_line, 60.0, :too_much),
    (herb_line, 30.0, :right),
  ])
  expect ends(box) == [(200, 300)]
  expect ends(box, Subject { measure: bowl, ingredient: herbs }) == [(27, 33)]
  expect findings_in(box).values().map(it => it.progress()) == [:narrowing, :close]
}

test "a weighing is trusted to 5%, or to 15% for a hand" {
  var box = small_box()
  box.put_weighing(WeighingId(box.new_id()), Weighing {
    amount: half_of_sauce,
    date: march(1),
    grams: 120.0,
  })

  expect ends(box) == [(190, 210)]
  box.put_measure(bowl, Measure { name: "nắm", shape: :handful })
  expect ends(box) == [(170, 230)]
}

test "a line's notes follow a correction to its portion" {
  var box = box_with([(sauce_line, 120.0, :right)])
  var recipe = copy box.recipes[stew]
  recipe.lines[0].amount = Amount { ..half_of_sauce, portion: 40 }
  box.put_recipe(stew, recipe)
  expect ends(box) == [(270, 330)]
}

test "conflicting notes take sides until one is set aside" {
  var box = box_with([
    (sauce_line, 120.0, :right),
    (sugar_line, 60.0, :right),
    (sugar_line, 10.0, :too_little),
  ])
  sides = findings_in(box)[the_bowl].sides()
  expect sides.map(side => side.notes.map(note => note.source.number())) == [[100], [101]]
  expect ends(box) == [(180, 220), (270, 330)]

  box.set_aside(sides[0].notes[0].source, true)
  expect ends(box) == [(270, 330)] and findings_in(box)[the_bowl].set_aside.size == 1
  box.set_aside(sides[0].notes[0].source, false)
  expect findings_in(box)[the_bowl].sides() == sides
}

test "any two different verdicts on one weight disagree" (
  grams: Grams,
  first: Verdict,
  second: Verdict,
) {
  box = box_with([(sauce_line, grams, first), (sauce_line, grams, second)])
  expect findings_in(box)[the_bowl].is_disputed() == (first != second)
}

test "too much at a little less than a right weight disagrees, and at a little more it narrows" {
  expect ends(box_with([(sauce_line, 120.0, :right), (sauce_line, 114.0, :too_much)]))
    == [(0, 190), (200, 220)]
  expect ends(box_with([(sauce_line, 120.0, :right), (sauce_line, 126.0, :too_much)]))
    == [(180, 210)]
}

test "three verdicts on one pot make three sides, each with a weight to try" {
  box = box_with([
    (herb_line, 40.0, :too_much),
    (herb_line, 40.0, :right),
    (herb_line, 40.0, :too_little),
  ])
  expect findings_in(box).values()[0].suggestions(Scale {}) == [30.0, 40.0, 50.0]
}

type Few = Int where 0 <= it <= 2

type Step =
  | cook(attempt: Few, line: Few, grams: Grams, verdict: Verdict, day: Few)
  | remove(attempt: Few)
  | set_aside(attempt: Few, line: Few)
  | weigh(grams: Grams)
  | forget_density

// Plays the steps, apart from those about the attempt `skipped`.
fn played(steps: [Step], skipped: Few?) -> RecipeBox {
  lines = [sauce_line, sugar_line, herb_line]
  var box = small_box()
  for step in steps {
    match step {
      :cook(n, _, _, _, _) | :remove(n) | :set_aside(n, _) if skipped == n => {}
      :cook(n, line, grams, verdict, day) =>
        box.put_attempt(AttemptId(-n), tasted(lines[line], grams, verdict, day + 1))
      :remove(n) => box.remove_attempt(AttemptId(-n))
      :set_aside(n, line) => box.set_aside(
        :tasting(AttemptId(-n), lines[line], 0),
        true,
      ) catch :missing {}
      :weigh(grams) => {
        id = WeighingId(box.new_id())
        box.put_weighing(id, Weighing { amount: half_of_sauce, date: march(2), grams })
      }
      :forget_density => box.put_ingredient(fish_sauce, Ingredient { name: "nước mắm" })
    }
  }

  box
}

test "after any history, removing an attempt is the same as never entering it" (
  steps: List<Step>,
  unwanted: Few,
) {
  var box = played(steps, none)
  box.remove_attempt(AttemptId(-unwanted))
  expect findings_in(box).values() == findings_in(played(steps, unwanted)).values()
}

test "the notes that decide two sides are enough to show that they disagree" (steps: List<Step>) {
  for _, finding in findings_in(played(steps, none)) {
    sides = finding.sides()
    for i, side in sides {
      for other in sides[..i] {
        expect side.deciding()
          .any(note => other.deciding().any(it => it.allows.conflicts_with(note.allows)))
      }
    }
  }
}
