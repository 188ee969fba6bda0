import ./entries { AttemptId, Tasting }
import ./fixtures { sauce_line, small_box, tasted }

// Each of them tasted an attempt of their own.
fn box_tasted_by(names: [Text]) -> RecipeBox {
  var box = small_box()
  for taster in names {
    var attempt = tasted(sauce_line, 120.0, :right)
    attempt.trials[0].tastings = [Tasting { taster, verdict: :right }]
    box.put_attempt(AttemptId(box.new_id()), attempt)
  }

  box
}

test "capitals, spaces at the ends and how an accent was typed don't make another person" {
  spelling = each("dì tư", "DÌ TƯ", "  Dì Tư\u{a0}", "Di\u{300} Tu\u{31b}")
  expect people(box_tasted_by(["Dì Tư", spelling]), Diners {}) == ["Dì Tư"]
  expect Diners { names: ["Dì Tư"] }.has(spelling)
}

test "an accent makes another person" {
  expect people(box_tasted_by(["Ba ", "Bà", "ba", "Bá"]), Diners {}) == ["Ba", "Bà", "Bá"]
  expect not Diners { names: ["Ba"] }.has("Bà")
}

test "so does an accent on another letter" {
  expect people(box_tasted_by(["Hoà", "Hòa"]), Diners {}) == ["Hoà", "Hòa"]
  expect not Diners { names: ["Hoà"] }.has("Hòa")
}

test "someone who's chosen is listed once, with or without a tasting" {
  diners = Diners { names: ["ba", "Bà"] }
  expect people(box_tasted_by(["Ba", "Minh"]), diners) == ["Ba", "Minh", "Bà"]
  expect people(small_box(), diners) == ["ba", "Bà"]
}

test "a tasting that's set aside still lists its taster, and one with no name lists nobody" {
  var box = box_tasted_by(["Minh", " "])
  box.set_aside(:tasting(box.attempts.keys()[0], sauce_line, 0), true)
  expect people(box, Diners {}) == ["Minh"]
}

test "removing an attempt and undoing that respells nobody" {
  var box = box_tasted_by(["Ba", "ba"])
  first = box.attempts.keys()[0]
  attempt = copy box.attempts[first]
  box.remove_attempt(first)
  box.restore_attempt(0, first, attempt)
  expect people(box, Diners {}) == ["Ba"]
}

test "unticking the last person, however they're spelled, leaves Everyone" {
  var diners = Diners {}
  for name in ["Ba", "Bà", "BA"] { diners.choose(name, true) }
  diners.choose("ba", false)
  expect diners.names == ["Bà"] and not diners.is_everyone()
  diners.choose("bà", false)
  expect diners.is_everyone()
}
